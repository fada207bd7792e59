import server/scenarios
import /src/scenes { hired, log_in_owner, refusal, with_server }

with scenarios

test "stock is added and corrected, and never falls below nothing" {
  with_server(() => {
    owner = log_in_owner()
    expect owner.post("/stock", `{"flyers":500}`).int_at("on_hand") == 500
    expect owner.post("/stock", `{"flyers":-200}`).body == `{"received":300,"on_hand":300}`
    expect refusal(owner.post("/stock", `{"flyers":-301}`)) == "409 not_in_stock"
  })
}

test "walkers can read the owner's terms" {
  with_server(() => {
    owner = log_in_owner()
    ann = hired(owner, "ann")
    expect ann.get("/terms").status() == 404
    expect owner.put("/terms", `{"cents_per_flyer":12}`).status() == 200
    expect ann.get("/terms").body
      == `{"cents_per_flyer":12,"seconds_per_km":800,"seconds_per_mailbox":20}`
  })
}
