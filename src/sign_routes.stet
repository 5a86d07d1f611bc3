// The routes that the signs read. They're public, as the signs are.
import error
import json { Json }
import server/http { Anyone, Request, Response }
import server/verbs { Verbs }
import ./sign { AisleSign, FloorSign, GarageSign }
import ./state { Aisle, Floor, Name, State, database }

pub fn add_routes(edit router: http.Router<Text>) {
  router.read("GET /signs", show_garage)
  router.read("GET /signs/floors/:floor", show_floor)
  router.read("GET /signs/aisles/:name", show_aisle)
}

fn show_garage(_: Anyone, request: Request) -> Response {
  now = Clock.now()
  uncached(database.read(request, state => garage_sign(state, now)))
}

fn show_floor(_: Anyone, request: Request, floor: Floor) -> Response {
  now = Clock.now()
  sign = database.read(request, state => floor_sign(state, floor, now))
  if sign.aisles.is_empty() { fail error.not_found() }
  uncached(sign)
}

fn show_aisle(_: Anyone, request: Request, name: Name) -> Response {
  now = Clock.now()
  sign = database.read(request, state => {
    aisle_sign(state, name, error.found(state.aisles.get(name)), now)
  })

  uncached(sign)
}

// A cached count could offer slots whose sensors have since gone silent.
fn uncached<T: Json>(sign: T) -> Response {
  http.json_of(200, sign).header("cache-control", "no-store")
}

fn garage_sign(state: State, now: Moment) -> GarageSign {
  GarageSign(state.floors().map(floor => floor_sign(state, floor, now)))
}

fn floor_sign(state: State, floor: Int, now: Moment) -> FloorSign {
  FloorSign(
    floor,
    state.aisles_on(floor).map(((name, aisle)) => aisle_sign(state, name, aisle, now)),
  )
}

fn aisle_sign(state: State, name: Str, aisle: Aisle, now: Moment) -> AisleSign {
  slots = state.racks_in(name).flat_map(((_, rack)) => rack.slots)
  AisleSign(name, slots, Duration.from_seconds(aisle.walk_seconds), now)
}
