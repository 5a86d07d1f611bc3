// What the signs show.
import server/scenarios { anonymous, wait }
import ../support/garage { add_rack, put_aisle, spaces, with_server }

with scenarios

test "each floor's sign adds up its aisles, and a silent slot is on none" {
  with_server(() => {
    expect spaces("") == 0
    _ = put_aisle("a")
    _ = put_aisle("b")
    _ = put_aisle("c", floor: -1)
    (a1, a2) = (add_rack("a1", "a", 3), add_rack("a2", "a", 2))
    (b1, c1) = (add_rack("b1", "b", 4), add_rack("c1", "c", 1))
    expect spaces("") == 0

    _ = a1.report(".B?")
    _ = a2.report("..")
    _ = b1.report("....")
    _ = c1.report(".")
    expect ["a", "b", "c"].map(name => spaces("/aisles/{name}")) == [3, 4, 1]
    expect (spaces("/floors/0"), spaces("/floors/-1"), spaces("")) == (7, 1, 8)

    wait(2m)
    _ = a2.report("..")
    expect (spaces("/aisles/a"), spaces("/floors/0"), spaces("")) == (2, 2, 2)
    expect anonymous().get("/signs/{each("floors/5", "aisles/z")}").status() == 404
  })
}

test "a sign allows for people who are on their way, until the flow stops" {
  with_server(() => {
    _ = put_aisle("a", walk_seconds: 40)
    controller = add_rack("r", "a", 8)

    // A bicycle that's there from the first report says nothing about who is coming.
    _ = controller.report("B.......")
    expect spaces("") == 7

    _ = controller.report("B.B.B...")
    expect anonymous().get("/signs/aisles/a").body
      == `{"aisle":"a","spaces":3,"free":5,"walking":2}`
    _ = controller.report("B.B.B.BB")
    expect spaces("/aisles/a") == 0 and spaces("/floors/0") == 0

    wait(41s)
    expect spaces("") == 3
  })
}

test "no cache may keep a sign" {
  with_server(() => {
    expect anonymous().get("/signs").header("cache-control") == "no-store"
  })
}
