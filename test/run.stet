// Runs the largest club that the limits allow through the built server, for four seasons.
import exec
import json { Json }
import settings
import tasks
import web { Client }

const member_count = 1_000
const backup_count = 20
const copy_count = 5
const choice_count = 200
const avoid_count = 200

data Login is Json { name: Text, password: Text }
data Token is Json { token: Text }
data Terms is Json { name: Text, closes_at: Moment, regions: List<Text>, providers: List<Text> }
data Season is Json { id: Text, status: Text }
data Backup { name: Text, size_gb: Int, copies: Int }

data Form is Json {
  offered_gb: Int,
  upload_mbps: Int,
  region: Text,
  provider: Text,
  avoid: List<Text>,
  backups: List<Backup>,
  renew: Bool = true,
}

data Declared is Json { renewed: Bool }

data Site { host: Text, region: Text, provider: Text, state: Text }
data Placed { name: Text, size_gb: Int, copies_missing: Int, copies: List<Site> }
data PlacementList is Json { backups: List<Placed>, hosting_gb: Int }
data Arrival is Json { backup: Text, host: Text }
data Loss is Json { owner: Text, backup: Text, host: Text }

// The second season renames every backup, which gives the most to save. The third is short of both
// space and providers, which gives the most to search. The fourth takes the longest to settle.
type Shape = roomy | renamed | crowded | chained

fn long_name(prefix: Str, number: Int) -> Text { "{prefix}{number}".pad_end(64, 'x') }

fn members_named(count: Int, number: fn(Int) -> Int) -> List<Text> {
  List.filled_by(count, at => long_name("member", number(at)))
}

fn form_of(member: Int, shape: Shape) -> Form {
  match shape {
    :roomy => full_form(member, "old", offered_gb: 1_000_000, providers: choice_count)
    :renamed => full_form(member, "new", offered_gb: 1_000_000, providers: choice_count)
    :crowded => full_form(member, "new", offered_gb: 3_000, providers: 5)
    :chained => chained_form(member)
  }
}

fn full_form(member: Int, prefix: Str, offered_gb: Int, providers: Int) -> Form {
  is_favorite = member == 0  // Most members' first choice, who gets the longest list.
  Form {
    offered_gb: if is_favorite { 10_000_000 } else { offered_gb - member },
    upload_mbps: if is_favorite { 1_000 } else { 1 + member % 97 },
    region: long_name("region", member / 3 % choice_count),
    provider: long_name("provider", member.isqrt() % providers),
    avoid: members_named(avoid_count, at => (member + at * 3) % member_count),
    backups: List.filled_by(backup_count, at => {
      Backup {
        name: long_name(prefix, at),
        size_gb: 1 + (member + at * 7) % 50,
        copies: copy_count,
      }
    }),
  }
}

// The first 400 members are on two sides, each of which fills one tight host. A backup can only
// gain its second copy by trading that host for the other side's and a spare. There's one free
// place, which each trade hands to the other side, so a pass of the search makes just two trades.
// The rest of the club share a provider, and make each pass slow.
fn chained_form(member: Int) -> Form {
  (owner_count, side) = (400, member % 2)
  size_gb = 10_001 - side
  host = Form {
    offered_gb: 10_000_000,
    upload_mbps: 1,
    region: long_name("region", side),
    provider: long_name("provider", 0),
    avoid: [],
    backups: [],
  }

  others = Form { ..host, region: long_name("region", 2), provider: long_name("provider", 2) }
  match member - owner_count {
    0 | 1 => Form {
      ..host,
      offered_gb: 10_001 * (owner_count / 2 + side),
      upload_mbps: 100 - 40 * side,
      provider: long_name("provider", 1),
    }
    2 | 3 => Form { ..host, avoid: members_named(owner_count / 2, at => 2 * at + 1 - side) }
    else => if member < owner_count {
      Form {
        ..others,
        offered_gb: 2 * size_gb,
        upload_mbps: 80 - 30 * side,
        avoid: members_named(owner_count / 2, at => (member + at + 1) % owner_count),
        backups: [Backup { name: "large", size_gb, copies: 2 }],
      }
    } else {
      Form {
        ..others,
        offered_gb: 5_000 + member * 7_919 % 3_000,
        upload_mbps: 1 + member * 31 % 97,
        avoid: members_named(4, at => owner_count + at),
        backups: List.filled_by(backup_count, at => Backup {
          name: "small {at}",
          size_gb: 1,
          copies: copy_count,
        }),
      }
    }
  }
}

// Starts the server, and waits until it says that it's ready.
fn start() -> exec.Child {
  program = settings.program("PROGRAM") else panic("PROGRAM isn't set")
  options = exec.Start {
    output: :pipe,
    error: :inherit,
    overrides: exec.any_environment(),
    settings: [
      exec.EnvVar { name: "ORGANIZER_NAME", value: "olga" },
      exec.EnvVar { name: "ORGANIZER_PASSWORD", value: "a long password" },
    ],
  }

  :started(server) = exec.start(program, options) else panic("the server didn't start")
  if Exec.stream(server, :output)?.next() is none { panic("the server didn't start") }
  server
}

fn restart(edit server: exec.Child) {
  _ = exec.stop(server, :kill, 0s)
  server = start()
}

fn sign_in(route: Str, name: Str) -> Client {
  url = settings.url("URL") else panic("URL isn't set")
  var client = Client { site: web.site(url) }
  token = client.post_json<Token>("/{route}", json.encode(Login {
    name,
    password: "a long password",
  })).token

  client.auth = web.bearer_from_secret(copy token, url)
  client
}

// Everyone asked to be renewed, so the season opens full.
fn check_renewals(organizer: Client, members: [Client], id: Str) {
  path: Url = "/seasons/{id}/declaration"
  if not members[members.size - 1].get_json<Declared>(path).renewed {
    panic("a declaration wasn't renewed")
  }

  body = json.encode(form_of(0, :roomy))
  if organizer.send(path, web.Request { method: "PUT", body: :json(body) }).status() != 409 {
    panic("the renewed declarations didn't fill the season")
  }
}

// Returns the season's id, once it's drawn.
fn run_season(organizer: Client, members: [Client], shape: Shape) -> Text {
  terms = Terms {
    name: shape.name,
    closes_at: Clock.now() + 1h,
    regions: List.filled_by(choice_count, at => long_name("region", at)),
    providers: List.filled_by(choice_count, at => long_name("provider", at)),
  }

  asked_at = Clock.monotonic()
  id = organizer.post_json<Season>("/seasons", json.encode(terms)).id
  Console.print("Opening took {Clock.monotonic() - asked_at}.")
  if shape is not :roomy { check_renewals(organizer, members, id) }

  opened_at = Clock.monotonic()
  for at, member in members {
    _ = member.request("/seasons/{id}/declaration", web.Request {
      method: "PUT",
      body: :json(json.encode(form_of(at, shape))),
    })
  }

  closed_at = Clock.monotonic()
  Console.print("Declaring took {(closed_at - opened_at) / members.size} each.")
  _ = organizer.request("/seasons/{id}/close", web.Request { method: "POST" })
  while organizer.get_json<Season>("/seasons/{id}").status != "drawn" {
    if Clock.monotonic() - closed_at > 2m { panic("the draw didn't finish") }
    _ = tasks.sleep(100ms)
  }

  Console.print("The {shape.name} season was drawn in {Clock.monotonic() - closed_at}.")
  id
}

fn check_results(member: Client, id: Str, form: Form, is_roomy: Bool) {
  Form { offered_gb, backups, .. } = form
  list = member.get_json<PlacementList>("/seasons/{id}/placements")
  if list.backups.size != backups.size { panic("a backup isn't listed") }
  if list.hosting_gb > offered_gb { panic("a host has too much") }
  if list.backups.sum(placed => placed.size_gb * placed.copies.size) > offered_gb {
    panic("a member receives too much")
  }

  for at, Placed { copies, copies_missing, .. } in list.backups {
    if copies.size + copies_missing != backups[at].copies { panic("a shortage isn't reported") }
    if is_roomy and copies_missing > 0 { panic("a backup is needlessly short") }
    if Set.of(copies.map(site => site.region)).size != copies.size { panic("a region is shared") }
    if Set.of(copies.map(site => site.provider)).size != copies.size {
      panic("a provider is shared")
    }
  }
}

// Every tenth member confirms each copy of their first backup, and one of its hosts reports it
// gone. The first member has the longest list.
fn hand_over(members: [Client], id: Str) {
  positions = Map.of_pairs(List.filled_by(members.size, at => (long_name("member", at), at)))
  var confirming = 0s, confirmations = 0
  for at in 0..members.size by 10 {
    member = members[at]
    first = member.get_json<PlacementList>("/seasons/{id}/placements").backups.first() else continue
    lost = first.copies.first() else continue
    for site in first.copies {
      asked_at = Clock.monotonic()
      _ = member.post("/seasons/{id}/confirm", :json(json.encode(Arrival {
        backup: first.name,
        host: site.host,
      })))

      confirming += Clock.monotonic() - asked_at
      confirmations += 1
    }

    loss = Loss { owner: long_name("member", at), backup: first.name, host: lost.host }
    _ = members[positions[lost.host]].post("/seasons/{id}/gone", :json(json.encode(loss)))
    copies = member.get_json<PlacementList>("/seasons/{id}/placements").backups[0].copies
    if copies.any(site => (site.state == "pending") != (site.host == lost.host)) {
      panic("a copy has the wrong state")
    }
  }

  Console.print("Confirming took {confirming / confirmations} each.")
}

fn main() {
  var server = start(), members = List<Client>()
  organizer = sign_in("login", "olga")
  for at in 0..member_count {
    // One address may only sign up about 300 members at once, and a restart forgets the count.
    if at % 250 == 0 { restart(edit server) }
    members.push(sign_in("join", long_name("member", at)))
  }

  for shape in Shape.all {
    id = run_season(organizer, members, shape)
    restart(edit server)
    for at, member in members {
      check_results(member, id, form_of(at, shape), is_roomy: shape is :roomy | :renamed)
    }

    asked_at = Clock.monotonic()
    for route in ["placements", "report"] { _ = members[0].get("/seasons/{id}/{route}") }
    Console.print("Its longest list and report were read in {Clock.monotonic() - asked_at}.")
    if shape is :renamed { hand_over(members, id) }
  }

  if exec.stop(server, :term, 30s) is not :exited(0) { panic("the server didn't stop cleanly") }
}
