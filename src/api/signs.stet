// The endpoints that the signs read. They're public, as the signs are.
import error
import json { Json }
import server/http { Anyone, Request, Response }
import server/verbs { Verbs }
import ../sign { AisleSign, FloorSign, GarageSign }
import ../state { Floor, Name, database }
import ../tally { aisle_sign, floor_sign, garage_sign }

pub fn add_endpoints(edit router: http.Router<Text>) {
  router.read("GET /signs", show_garage)
  router.read("GET /signs/floors/:floor", show_floor)
  router.read("GET /signs/aisles/:name", show_aisle)
}

fn show_garage(_: Anyone, request: Request) -> Response {
  claim before garage_sign(_, at) { Clock.now returned at }
  claim before uncached<GarageSign>(sign) { garage_sign returned sign }

  now = Clock.now()
  uncached(database.read(request, state => garage_sign(state, now)))
}

fn show_floor(_: Anyone, request: Request, floor: Floor) -> Response {
  claim before floor_sign(_, asked, at) { asked == floor and Clock.now returned at }
  claim before uncached<FloorSign>(shown) { floor_sign returned shown }

  now = Clock.now()
  sign = database.read(request, state => floor_sign(state, floor, now))
  if sign.aisles.is_empty() { fail error.not_found() }
  uncached(sign)
}

fn show_aisle(_: Anyone, request: Request, name: Name) -> Response {
  claim before aisle_sign(state, asked, aisle, at) {
    asked == name and state.aisles.row(name) == aisle and Clock.now returned at
  }

  claim before uncached<AisleSign>(shown) { aisle_sign returned shown }

  now = Clock.now()
  sign = database.read(request, state => {
    aisle_sign(state, name, error.found(state.aisles.get(name)), now)
  })

  uncached(sign)
}

// A cached count could offer slots whose sensors have since gone silent.
fn uncached<T: Json>(sign: T) -> Response {
  http.json_of(200, sign).header("cache-control", "no-store")
}
