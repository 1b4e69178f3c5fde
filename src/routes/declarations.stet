// A member makes, reads and withdraws their own declaration.
import error
import json { Json }
import server/http { Request, Response, SignedIn }
import server/members { Members }
import server/private_rows { Private }
import server/verbs { Verbs }
import /src/access
import /src/declaration { Backups, Declaration, Gigabytes, Person, Site, UploadMbps }
import /src/label { Label }
import /src/season { Terms }
import /src/state { database, State }

pub fn add_routes(edit router: http.Router<Text>) {
  router.read("GET /seasons/:id/declaration", show)
  router.write("PUT /seasons/:id/declaration", declare)
  router.write("DELETE /seasons/:id/declaration", withdraw)
}

type AvoidedNames = List<Text> where it.size <= 200

data Form is Json {
  offered_gb: Gigabytes,
  upload_mbps: UploadMbps,
  region: Label,
  provider: Label,
  avoid: AvoidedNames = [],
  backups: Backups,
  renew: Bool = false,
}

fn Form.of(declared: Declaration) -> Form {
  Form {
    offered_gb: declared.offered_gb,
    upload_mbps: declared.upload_mbps,
    region: declared.site.region,
    provider: declared.site.provider,
    avoid: declared.avoid.map(person => person.name),
    backups: declared.backups,
    renew: declared.renewal is :asked,
  }
}

fn Form.to_declaration(self, terms: Terms, club: Members) -> Declaration {
  site = Site {
    region: choose("region", @region, terms.regions),
    provider: choose("provider", @provider, terms.providers),
  }

  avoid = @avoid.map(name => person_to_avoid(name, club))
  Declaration {
    offered_gb: @offered_gb,
    upload_mbps: @upload_mbps,
    site,
    avoid,
    backups: @backups,
    renewal: if @renew { :asked } else { :unasked },
  }
}

fn choose(field: Str, typed: Label, choices: [Label]) -> Label {
  chosen: Label? = choices.first_where(choice => label.key(choice) == label.key(typed))
  error.check_field(field, chosen, "must be one that the season lists")
}

// A misspelled name is refused, since it would leave the real person free to be matched. `by_name`
// would skip a name that looks like an email address, and nobody could avoid its holder.
fn person_to_avoid(name: Str, club: Members) -> Person {
  member = error.check_field("avoid", club.any_by_name(name), "must only name members")
  Person { id: member.id, name: member.name }
}

// `needed_gb` is the offer that it takes to be allowed every copy. It lets a member see that theirs
// is too small while they can still change it.
pub type DeclarationView { declaration: Form, needed_gb: Int, renewed: Bool }
DeclarationView is Json

fn view(declared: Declaration) -> DeclarationView {
  needed_gb = declared.backups.sum(backup => backup.size_gb * backup.copies)
  DeclarationView {
    declaration: Form.of(declared),
    needed_gb,
    renewed: declared.renewal is :renewed,
  }
}

fn show(caller: SignedIn<Text>, id: Str) -> DeclarationView {
  view_for(database.state(), caller, id)
}

pub fn view_for(state: State, caller: SignedIn<Text>, season_id: Str) -> DeclarationView {
  view(error.found(access.own_declaration(state, caller, season_id)))
}

fn declare(caller: SignedIn<Text>, request: Request, id: Str, form: Form) -> Response {
  database.write(request, caller, (state, tx) => {
    declared = form.to_declaration(state.season_if_open(id, tx.now).terms, tx.members)
    state.declarations.put((id, tx.user_id), Private(tx.user_id, declared))
    http.json_of(200, view(declared))
  })
}

fn withdraw(caller: SignedIn<Text>, request: Request, id: Str) -> Response {
  database.write(request, caller, (state, tx) => {
    _ = state.season_if_open(id, tx.now)
    if not state.declarations.has((id, tx.user_id)) { fail error.not_found() }
    state.declarations.remove((id, tx.user_id))
    http.empty(204)
  })
}
