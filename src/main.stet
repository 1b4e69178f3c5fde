// Backup Buddy Draw: members declare their spare space and their backups each season, and the
// server assigns a host to every copy. NOTES.md lists the rules that must always hold.
import cores
import settings
import system
import server/auth
import server/config
import server/http
import server/members
import server/private_rows
import server/saved_state
import ./access
import ./carry_over
import ./closing
import ./handover
import ./opening
import ./privacy
import ./routes/accounts
import ./routes/copies
import ./routes/declarations
import ./routes/results
import ./routes/seasons
import ./sealed
import ./state { database, organizer_role, store_options }

// A private row is only read for its owner, for the draw and for renewals, whose results are
// private too, and for the audit and the store's rules, which only say yes or no. A host may also
// read and report on the copies at their own house, in an owner's handover.
claim never uses private_rows.read_as except [
  access.read_own,
  access.confirm,
  access.report_gone,
  access.forget_confirmations,
  access.state_for_host,
  access.advice_for_host,
  sealed.draw_season,
  carry_over.start_handovers,
  opening.renew_declarations,
  access.is_renewal_of,
  access.is_marked_renewed,
  access.passes_audit,
  access.may_change_handover,
]

// A handover changes only by a confirmation, a report or a draw, each in its one place.
claim never uses handover.Handover.confirmed except [access.confirm]
claim never uses handover.Handover.report_gone except [access.report_gone]
claim never uses handover.Handover.carried_into except [carry_over.start_handovers]

// Nobody loses their account or their role without the check that an organizer remains.
claim never uses members.delete_account
claim never uses members.disable
claim never uses members.set_role
claim never uses members.remove_account except [accounts.remove_leaver]

fn add_routes(edit router: http.Router<Text>) {
  accounts.add_routes(edit router)
  seasons.add_routes(edit router)
  declarations.add_routes(edit router)
  results.add_routes(edit router)
  copies.add_routes(edit router)
  closing.add_work(edit router)
  router.health("/healthz", () => true)
}

fn sign_in(request: http.SignInRequest) -> auth.SignIn<Text> {
  members.identify_caller(request, database.members())
}

fn main() {
  system.private_file_modes()  // so that this machine's other users can't read what it saves
  host = settings.host("HOST") else "127.0.0.1"
  port = settings.port("PORT") else 8080
  door = accounts.Door.from_settings()
  http_config = http.Config { max_body: 131_072, staff_role: organizer_role, logged_params: ["id"] }

  // Check the settings first, since opening the data may upgrade it, and that can't be undone.
  http_config.validate(host)
  with saved_state.Store = database.open(store_options), settings.Given = settings.give(door) {
    members.add_admin_from_env("ORGANIZER_NAME", "ORGANIZER_PASSWORD", database, organizer_role)
    cores.each(config.core_count(port), _ => {
      http.serve(
        host,
        port,
        http_config,
        sign_in,
        http.coded_errors,
        add_routes,
        store: database.upkeep(),
      )
    })
  }
}
