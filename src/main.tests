// Tests of the whole server, which find each endpoint by themselves.
import server/access_test { Customer }
import server/request_search
import server/scenarios
import ./scenes { hired, log_in, log_in_owner, enter_block, with_server }

with scenarios

// Each walker is a customer, to be kept apart from the others.
fn set_up_walker(name: Str) -> Customer {
  owner = log_in_owner()
  _ = enter_block(owner, "ab", 2, 2)
  _ = owner.put("/corners/spare", `{"name":"Spare"}`)
  _ = owner.delete("/corners/spare")
  Customer {
    people: [hired(owner, name), log_in(name)],
    staff: [owner],
    staff_only: [
      "PUT DELETE /corners/:id",
      "PUT DELETE /blocks/:id",
      "/blocks/:id/retry",
      "/board",
      "/stock",
      "PUT /terms",
      "/walkers/:id/payments",
      "/walkers",
      "/walkers/:id/returns",
      "/walkers/:id/dismiss",
    ],
  }
}

test "each endpoint keeps walkers apart" {
  set_time_limit(5m)
  access_test.run(with_server, set_up_walker, [
    :shared("GET /terms"),
    :shared("GET /corners"),
    :shared("GET /blocks/*"),
  ])
}

test "no sequence of requests breaks a rule" (seed: request_search.Seed) {
  request_search.run(with_server, seed, set_up_walker)
}
