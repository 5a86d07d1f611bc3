// The endpoints by which an admin describes the garage.
import error
import json { Json }
import server/http { Request, Response }
import server/verbs { Verbs }
import ../access { Admin }
import ../rack { Rack }
import ../state { Aisle, Floor, Name, Position, Role, SlotCount, WalkSeconds, database }

pub fn add_endpoints(edit router: http.Router<Text>) {
  router.read("GET /layout", show_layout)
  router.write("PUT /aisles/:name", put_aisle)
  router.write("DELETE /aisles/:name", delete_aisle)
  router.write("PUT /racks/:name", put_rack)
  router.write("DELETE /racks/:name", delete_rack)
}

data Layout is Json { aisles: List<AisleLayout> }

data AisleLayout {
  aisle: Text,
  floor: Int,
  position: Int,
  walk_seconds: Int,
  racks: List<RackLayout>,
}

data RackLayout { rack: Text, position: Int, slots: Int }

fn show_layout(_: Admin, request: Request) -> Layout {
  database.read(request, state => {
    aisles = state.ordered_aisles().map(((name, aisle)) => {
      racks = state.racks_in(name).map(((rack_name, rack)) => {
        RackLayout { rack: rack_name, position: rack.position, slots: rack.slots.size }
      })

      Aisle { floor, position, walk_seconds } = aisle
      AisleLayout { aisle: name, floor, position, walk_seconds, racks }
    })

    Layout { aisles }
  })
}

data AislePlan is Json { floor: Floor, position: Position, walk_seconds: WalkSeconds }

fn put_aisle(admin: Admin, request: Request, name: Name, plan: AislePlan) -> Response {
  database.write(request, admin.caller, (state, _) => {
    status: u16 = if state.aisles.has(name) { 200 } else { 201 }
    AislePlan { floor, position, walk_seconds } = plan
    state.aisles.put(name, Aisle { floor, position, walk_seconds })
    http.json_of(status, plan)
  })
}

fn delete_aisle(admin: Admin, request: Request, name: Name) -> Response {
  database.write(request, admin.caller, (state, _) => {
    if not state.aisles.has(name) { fail error.not_found() }
    state.aisles.remove(name)
    http.empty(204)
  })
}

data RackPlan is Json { aisle: Name, position: Position, slots: SlotCount }

// Adds a rack, or moves one along with all that's known about its slots.
fn put_rack(admin: Admin, request: Request, name: Name, plan: RackPlan) -> Response {
  database.write(request, admin.caller, (state, _) => {
    RackPlan { aisle, position, slots } = plan
    known = state.racks.get(name) else {
      state.racks.insert(name, Rack(aisle, position, slots))
      return http.json_of(201, plan)
    }

    if known.slots.size != slots {
      fail error.conflict("A rack's number of slots can't change.", code: "wrong_slot_count")
    }

    state.racks.put(name, Rack { ..known, aisle, position })
    http.json_of(200, plan)
  })
}

fn delete_rack(admin: Admin, request: Request, name: Name) -> Response {
  database.write(request, admin.caller, (state, _) => {
    if not state.racks.has(name) { fail error.not_found() }
    state.racks.remove(name)
    state.keys.remove((Role.controller.name, name))
    http.empty(204)
  })
}
