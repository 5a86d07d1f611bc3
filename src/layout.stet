// The routes by which an admin describes the garage.
import json { Json }
import server/http { Request, Response }
import server/verbs { Verbs }
import ./access { Admin }
import ./state { Aisle, Floor, Name, Position, WalkSeconds, database }

pub fn add_routes(edit router: http.Router<Text>) { router.write("PUT /aisles/:name", put_aisle) }

data AislePlan is Json { floor: Floor, position: Position, walk_seconds: WalkSeconds }

fn put_aisle(admin: Admin, request: Request, name: Name, plan: AislePlan) -> Response {
  database.write(request, admin.caller, (state, _) => {
    status: u16 = if state.aisles.has(name) { 200 } else { 201 }
    AislePlan { floor, position, walk_seconds } = plan
    state.aisles.put(name, Aisle { floor, position, walk_seconds })
    http.json_of(status, plan)
  })
}
