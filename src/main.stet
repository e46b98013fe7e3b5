// A support desk that hands tickets to agents by skill and deadline. NOTES.md lists the rules that
// must always hold, and README.md says how each one is checked.

import cores
import settings
import system
import server/auth
import server/config
import server/http
import server/members
import server/private_rows
import server/saved_state
import ./access
import ./accounts
import ./admins
import ./business_hours
import ./catalog
import ./conversation
import ./message
import ./privacy
import ./repairs
import ./reports
import ./roles { supervisor_role }
import ./staff
import ./state { database }
import ./tickets
import ./transfer
import ./transfers
import ./work

// A message can only be read by someone who may see its ticket, whichever route tries.
claim never uses private_rows.read_as except [access.messages]
claim never uses private_rows.Private.read_for_index except [message.MessageIndexes.add_keys]

// Likewise, a transfer's note can only be read by the ticket's agent or a supervisor.
claim never uses transfer.Transfer.read_note except [access.transfers, access.last_transfer]

fn add_routes(edit router: http.Router<Text>) {
  accounts.add_routes(edit router)
  catalog.add_routes(edit router)
  business_hours.add_routes(edit router)
  staff.add_routes(edit router)
  tickets.add_routes(edit router)
  work.add_routes(edit router)
  conversation.add_routes(edit router)
  transfers.add_routes(edit router)
  reports.add_routes(edit router)
  router.health("/healthz", () => true)
}

fn sign_in(request: http.SignInRequest) -> auth.SignIn<Text> {
  members.identify_caller(request, database.members())
}

fn main() {
  system.private_file_modes()  // so that this machine's other users can't read what it saves
  host = settings.host("HOST") else "127.0.0.1"
  port = settings.port("PORT") else 8080
  http_config = http.Config { max_body: 65_536, staff_role: supervisor_role, logged_params: ["id"] }

  // Check the settings first, since opening the data may upgrade it, and that can't be undone.
  http_config.validate(host)
  with saved_state.Store = database.open() {
    earlier_admins = repairs.rank_admins(admins.list())
    admins.add_from_env(earlier_admins)
    repairs.recall_stranded_tickets()
    cores.each(config.core_count(port), _ => {
      http.serve(
        host,
        port,
        http_config,
        sign_in,
        http.coded_errors,
        add_routes,
        store: database.upkeep(),
      )
    })
  }
}
