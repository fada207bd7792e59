import server/scenarios { anonymous }
import /src/scenes { log_in_owner, sign_up, with_server }

with scenarios

test "only the owner enters a corner" {
  with_server(() => {
    corner = `{"name":"The bakery"}`
    expect anonymous().put("/corners/a", corner).status() == 401
    expect sign_up("ann").put("/corners/a", corner).status() == 403
    expect log_in_owner().put("/corners/a", corner).body == `{"id":"a","name":"The bakery"}`
  })
}

test "a corner needs a plain id and a name" {
  with_server(() => {
    owner = log_in_owner()
    expect owner.put("/corners/A%20B", `{"name":"x"}`).text_at("field") == "id"
    expect owner.put("/corners/a", `{"name":" "}`).text_at("field") == "name"
  })
}
