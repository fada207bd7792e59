// Flyer Walks: a board that gives each walker a loop of street sides to deliver flyers to.
//
// api/ has the endpoints, which ask access.stet who may do what, and then call mapping, team,
// stock, dispatch, reports or rollover to make the change. planner/ builds the loops, and
// progress.stet adds up the coverage. state.stet has the data, and rules/ has what every change to
// it has to follow, a subject to a module. owners.stet adds the owner at a start, and privacy.stet
// is only a proof. NOTES.md lists what must always hold.

import cores
import settings
import system
import server/auth
import server/config
import server/http
import server/members
import server/saved_state
import ./api/accounts
import ./api/board
import ./api/mailings
import ./api/map
import ./api/walkers
import ./api/walks
import ./owners
import ./privacy
import ./state { database, owner_role }

fn add_routes(edit router: http.Router<Text>) {
  accounts.add_routes(edit router)
  board.add_routes(edit router)
  mailings.add_routes(edit router)
  map.add_routes(edit router)
  walkers.add_routes(edit router)
  walks.add_routes(edit router)
  router.health("/healthz", () => true)
}

fn sign_in(request: http.SignInRequest) -> auth.SignIn<Text> {
  members.identify_caller(request, database.members())
}

pub fn main() { serve(request_memory: http.Config {}.memory) }

// A test gives each request less memory, to find one that needs too much.
pub fn serve(request_memory: Size) {
  system.private_file_modes()  // so that this machine's other users can't read what it saves
  host = settings.host("HOST") else "127.0.0.1"
  port = settings.port("PORT") else 8080
  http_config = http.Config {
    max_body: 65_536,
    memory: request_memory,
    staff_role: owner_role,
    logged_params: ["id"],
  }

  // Check the settings first, since opening the data may upgrade it, and that can't be undone.
  http_config.validate(host)

  // Closing a mailing that visited every block of the largest map writes about 66 MB.
  options = saved_state.Options { max_change_bytes: 128 << 20 }
  with saved_state.Store = database.open(options) {
    owners.add_from_env()
    cores.each(config.core_count(port), _ => {
      http.serve(
        host,
        port,
        http_config,
        sign_in,
        http.coded_errors,
        add_routes,
        store: database.upkeep(),
      )
    })
  }
}
