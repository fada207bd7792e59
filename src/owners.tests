import server/scenarios { anonymous, kill }
import ./scenes { ask_for_route, log_in, refusal, report, restart_as, two_block_board, with_server }

with scenarios

test "a start that adds an owner shuts out the earlier one, and the board carries on" {
  with_server(() => {
    (olga, ann, _) = two_block_board()
    route = ask_for_route(ann, minutes: 30)
    board = olga.get("/board").body
    restart_as("petra")

    petra = log_in("petra")
    expect olga.get("/board").status() == 401
    expect olga.post("/stock", `{"flyers":1}`).status() == 401
    expect petra.get("/board").body == board
    expect report(ann, route, "ab left").status() == 200

    for name in ["petra", "olga", "ann"] {
      kill()
      restart_as(name)
      expect [petra, olga, ann].map(client => client.get("/board").status()) == [200, 401, 403]
      login = anonymous().post("/login", "name=olga&password=olga+password", :form)
      expect refusal(login) == "403 shut_out"
    }
  })
}
