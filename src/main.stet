// An iwi's register: applicants offer lines of descent, elders review them, and a committee settles
// what's in dispute. NOTES.md lists the rules that must always hold.

import cores
import settings
import system
import server/auth
import server/config
import server/http
import server/members
import server/private_rows
import server/saved_state
import ./access
import ./accounts
import ./hapu
import ./offices
import ./applicants
import ./recognition
import ./referrals
import ./review
import ./committee
import ./disputes
import ./inquiries
import ./state { database, registrar_role }

// A Secret can only be read by `Viewer.read`, whose claim says for whom. That doesn't follow its
// text once it has been read.
claim never uses private_rows.read_as except [access.Viewer.read]

fn add_routes(edit router: http.Router<Text>) {
  accounts.add_routes(edit router)
  hapu.add_routes(edit router)
  offices.add_routes(edit router)
  applicants.add_routes(edit router)
  review.add_routes(edit router)
  committee.add_routes(edit router)
  disputes.add_routes(edit router)
  referrals.add_routes(edit router)
  inquiries.add_routes(edit router)
  recognition.add_sweep(edit router)
  router.health("/healthz", () => true)
}

fn sign_in(request: http.SignInRequest) -> auth.SignIn<Text> {
  members.identify_caller(request, database.members())
}

fn main() {
  system.private_file_modes()  // so that this machine's other users can't read what it saves
  host = settings.host("HOST") else "127.0.0.1"
  port = settings.port("PORT") else 8080
  http_config = http.Config { max_body: 131_072, staff_role: registrar_role }

  // Check the settings first, since opening the data may upgrade it, and that can't be undone.
  http_config.validate(host)
  with saved_state.Store = database.open() {
    members.add_admin_from_env("REGISTRAR_NAME", "REGISTRAR_PASSWORD", database, registrar_role)
    cores.each(config.core_count(port), _ => {
      http.serve(
        host,
        port,
        http_config,
        sign_in,
        http.coded_errors,
        add_routes,
        store: database.upkeep(),
      )
    })
  }
}
