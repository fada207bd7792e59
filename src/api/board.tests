import server/scenarios
import /src/scenes { log_in_owner, refusal, with_server }

with scenarios

test "stock is added and corrected, and never falls below nothing" {
  with_server(() => {
    owner = log_in_owner()
    expect owner.post("/stock", `{"flyers":500}`).int_at("on_hand") == 500
    expect owner.post("/stock", `{"flyers":-200}`).body == `{"received":300,"on_hand":300}`
    expect refusal(owner.post("/stock", `{"flyers":-301}`)) == "409 not_in_stock"
  })
}
