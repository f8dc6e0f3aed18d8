import ./spans { Span }
import ./state { Worker }

test "in data with no record of earlier moves, a crew had the workers that it has on upgrading" {
  fire = Notice {
    title: "Fire",
    importance: :critical,
    audience: ["day"],
    runs: Span { start: 0, end: 9 },
  }

  var state = State {}
  for id in ["ann", "bob"] {
    state.workers.put(id, Worker { name: id, badge: id, crew: "day" })
  }

  expect workers_at_end(state, "day", "fire", fire) == ["ann", "bob"]

  state.workers.remove("bob")
  at = each(8, 9)
  record(edit state, "bob", "day", at)
  expect workers_at_end(state, "day", "fire", fire).has("bob") == (at == 9)
}
