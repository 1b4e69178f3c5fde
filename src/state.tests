// These tests break each rule in `State.rules` on purpose. The routes never do, so nothing else
// would notice if a rule were weakened or removed.
import ./declaration { Backup, Person, Renewal, Site }
import ./handover { CopyId }
import ./placement { Listing, PlacedBackup, Replica }
import ./season { Terms }

const closing_time = Moment.from_seconds(100)

fn season_that_is(status: Status) -> Season {
  terms = Terms {
    name: "Spring",
    closes_at: closing_time,
    regions: ["North"],
    providers: ["Cable"],
  }

  Season { terms, status }
}

// A State with one season, whose id is "1".
fn club(status: Status) -> State {
  var state = State {}
  state.seasons.put("1", season_that_is(status))
  state
}

// Returns the rule that `user_id` breaks by this edit, if any. Olga is the organizer.
fn broken_rule(
  before: State,
  user_id: Str,
  make_edit: fn(edit State),
  now: Moment = Moment.epoch(),
) -> Text? {
  role = if user_id == "olga" { organizer_role } else { 0 }
  var after = copy before, tx = saved_state.fake_tx(user_id, now, role)
  make_edit(edit after)
  saved_state.run_rules(before, after, edit tx)
  tx.broken_rule.map(rule => "{rule.text()}")
}

test "only an organizer sets a season's terms" {
  rule = "only an organizer sets a season's terms"
  next = season_that_is(:open)
  expect broken_rule(club(:drawn), "olga", state => state.seasons.put("2", next)) is none
  expect broken_rule(club(:drawn), "ann", state => state.seasons.put("2", next)) == rule
}

test "a season opens only once the last is drawn" {
  before = club(each(Status.open, Status.drawing))
  expect broken_rule(before, "olga", state => state.seasons.put("2", season_that_is(:open)))
    == "a season opens only once the last is drawn"
}

test "a season is never reopened, redrawn or removed" {
  rule = "a season is never reopened, redrawn or removed"
  earlier = season_that_is(each(Status.open, Status.drawing))
  expect broken_rule(club(:drawn), "olga", state => state.seasons.put("1", earlier)) == rule
  expect broken_rule(club(:open), "olga", state => state.seasons.remove("1")) == rule
}

// Otherwise it would get past the audit, which only looks at a season that was closed.
test "a season can't be drawn without being closed first" {
  before = each(State {}, club(:open))
  expect broken_rule(before, "olga", mark_drawn) == "a season is never reopened, redrawn or removed"
}

test "a season closes only at its closing time, which only an organizer can bring forward" {
  rule = "a season closes only once its closing time has come"
  closed = season_that_is(:drawing)
  user_id = each("ann", "olga", "")
  expect broken_rule(
    club(:open),
    user_id,
    state => state.seasons.put("1", closed),
    now: closing_time - 1ms,
  ) == rule
  expect broken_rule(
    club(:open),
    user_id,
    state => state.seasons.put("1", closed),
    now: closing_time,
  ) is none

  early = Season { ..closed, terms: Terms { ..closed.terms, closes_at: Moment.epoch() } }
  expect (broken_rule(club(:open), user_id, state => state.seasons.put("1", early)) is none)
    == (user_id == "olga")
}

const home = Site { region: "North", provider: "Cable" }

fn declaration_that_is(renewal: Renewal) -> Declaration {
  Declaration { offered_gb: 10, upload_mbps: 1, site: home, avoid: [], backups: [], renewal }
}

fn declaration_of(owner: Str) -> Private<Declaration> {
  Private(owner, declaration_that_is(:unasked))
}

fn declare(edit state: State, member: Str) {
  state.declarations.put(("1", member), declaration_of(member))
}

test "a member changes only their own declaration" {
  rule = "a member changes only their own declaration"
  expect broken_rule(club(:open), "ann", state => declare(edit state, "ann")) is none
  expect broken_rule(club(:open), each("bo", "olga", ""), state => declare(edit state, "ann"))
    == rule
  expect broken_rule(
    club(:open),
    "ann",
    state => state.declarations.put(("1", "ann"), declaration_of("bo")),
  ) == rule
}

test "declarations are fixed at closing" {
  rule = "declarations are fixed at closing"
  expect broken_rule(club(:open), "ann", state => declare(edit state, "ann"), now: closing_time)
    == rule
  expect broken_rule(
    club(each(Status.drawing, Status.drawn)),
    "ann",
    state => declare(edit state, "ann"),
  ) == rule
}

test "nobody else can remove a declaration" {
  var before = club(each(Status.all))
  declare(edit before, "ann")
  expect broken_rule(
    before,
    each("bo", "olga", ""),
    state => state.declarations.remove(("1", "ann")),
  ) == "a member changes only their own declaration"
}

const renewal_rule = "a declaration is renewed only as its member asked, when the next season opens"

// The first season is drawn, and Ann declared in it.
fn club_where_ann(renewal: Renewal) -> State {
  var state = club(:drawn)
  state.declarations.put(("1", "ann"), Private("ann", declaration_that_is(renewal)))
  state
}

// The rule that Olga breaks by opening the last season, "3", with this declaration, if any.
fn rule_against_opening(before: State, member: Str, declared: Declaration) -> Text? {
  broken_rule(before, "olga", state => {
    state.seasons.put("3", season_that_is(:open))
    state.declarations.put(("3", member), Private(member, declared))
  })
}

test "a declaration is renewed only if its member asked, in the season just before" {
  renewed = declaration_that_is(:renewed)
  var asked = club_where_ann(:asked)
  expect rule_against_opening(asked, "ann", renewed) is none
  expect rule_against_opening(asked, each("bo", "olga"), renewed) == renewal_rule
  expect rule_against_opening(
    club_where_ann(each(Renewal.unasked, Renewal.renewed)),
    "ann",
    renewed,
  ) == renewal_rule

  asked.seasons.put("2", season_that_is(:drawn))
  expect rule_against_opening(asked, "ann", renewed) == renewal_rule
}

test "a renewal says what its member said, as the season spells it, and doesn't ask again" {
  renewed = declaration_that_is(:renewed)
  for wrong in [
    declaration_that_is(:asked),
    declaration_that_is(:unasked),
    Declaration { ..renewed, offered_gb: 11 },
    Declaration { ..renewed, site: Site { ..home, region: "NORTH" } },
    Declaration { ..renewed, site: Site { ..home, provider: "CABLE" } },
  ] {
    expect rule_against_opening(club_where_ann(:asked), "ann", wrong) == renewal_rule
  }

  var moved = club(:drawn)
  site = each(Site { ..home, region: "South" }, Site { ..home, provider: "Fiber" })
  moved.declarations.put(("1", "ann"), Private("ann", Declaration {
    ..renewed,
    site,
    renewal: :asked,
  }))

  expect rule_against_opening(moved, "ann", renewed) == renewal_rule
}

test "nothing is renewed once its season is open" {
  var before = club_where_ann(:asked)
  before.seasons.put("2", season_that_is(:open))
  renewed = Private("ann", declaration_that_is(:renewed))
  expect broken_rule(before, "ann", state => state.declarations.put(("2", "ann"), renewed))
    == renewal_rule
  expect broken_rule(
    before,
    each("olga", ""),
    state => state.declarations.put(("2", "ann"), renewed),
  ) == "a member changes only their own declaration"
}

test "a season has at most 1,000 declarations" {
  var before = club(:open)
  for number in 0..999 { declare(edit before, "member {number}") }
  expect broken_rule(before, "ann", state => declare(edit state, "ann")) is none
  declare(edit before, "ann")
  expect broken_rule(before, "bo", state => declare(edit state, "bo")) == "The season is full."
}

fn place(edit state: State, member: Str) {
  state.placements.put(("1", member), Private(member, Placements { home }))
}

fn mark_drawn(edit state: State) { state.seasons.put("1", season_that_is(:drawn)) }

test "placements are written by the draw, and never changed" {
  rule = "placements are written by the draw, and never changed"
  expect broken_rule(
    club(each(Status.all)),
    each("ann", "olga", ""),
    state => place(edit state, "ann"),
  ) == rule

  var drawn = club(:drawn)
  place(edit drawn, "ann")
  expect broken_rule(drawn, "bo", state => state.placements.remove(("1", "ann"))) == rule
  expect broken_rule(
    drawn,
    "ann",
    state => state.placements.put(("1", "ann"), Private("ann", Placements {})),
  ) == rule
}

test "a draw passes the audit" {
  var before = club(:drawing)
  declare(edit before, "ann")
  expect broken_rule(before, "", mark_drawn) == "a draw passes the audit"
  expect broken_rule(before, "", state => {
    place(edit state, "ann")
    mark_drawn(edit state)
  }) is none
}

// Ann's handover, once she has confirmed her photos at these hosts.
fn confirmed_at(hosts: [Text]) -> Handover {
  replicas = hosts.map(id => Replica { host: Person { id, name: id }, site: home })
  backup = Backup { name: "photos", size_gb: 1, copies: 5 }
  own = Placements { backups: [PlacedBackup { backup, replicas, offer_covers_more: true }] }
  tx = saved_state.fake_tx("ann", Moment.epoch())
  var confirmed = Handover()
  for host in hosts {
    confirmed =
      confirmed.confirmed(CopyId(host, "photos"), own, tx.members) else panic("it's drawn")
  }

  confirmed
}

fn gone_from(take changed: Handover, host: Str, listing: Listing) -> Handover {
  changed.report_gone(CopyId(host, "photos"), listing)
  changed
}

fn track(edit state: State, anns: Handover) {
  state.handovers.put(("1", "ann"), Private("ann", anns))
}

// The rule that `user_id` breaks by changing Ann's handover in the latest drawn season, if any.
fn rule_against(user_id: Str, was: Handover, now: Handover) -> Text? {
  var before = club(:drawn)
  track(edit before, was)
  broken_rule(before, user_id, state => track(edit state, now))
}

const handover_rule =
  "only a copy's owner confirms it, only they or its host report it gone, and delete is final"

test "only a copy's owner confirms it" {
  expect rule_against("ann", Handover(), confirmed_at(["bo"])) is none
  expect rule_against(each("bo", "olga", ""), Handover(), confirmed_at(["bo"])) == handover_rule
  expect broken_rule(
    club(:drawn),
    "ann",
    state => state.handovers.put(("1", "ann"), Private("bo", Handover())),
  ) == handover_rule
}

test "only a copy's owner or its host reports it gone" {
  was = confirmed_at(["bo", "cy"])
  now = gone_from(was, "bo", each(Listing.drawn, Listing.old))
  expect rule_against(each("ann", "bo"), was, now) is none
  expect rule_against(each("cy", "olga", ""), was, now) == handover_rule
}

test "advice to delete is never taken back" {
  was = gone_from(Handover(), "bo", :old)
  expect rule_against(each("ann", "bo", ""), was, Handover()) == handover_rule
}

// Ann's handover in the season after this one, in which she declares her photos and gets no host.
fn a_season_later(last: Handover) -> Handover {
  backup = Backup { name: "photos", size_gb: 1 }
  own = Placements { backups: [PlacedBackup { backup, replicas: [], offer_covers_more: true }] }
  last.carried_into("ann", own, [], Map(), saved_state.fake_tx("ann", Moment.epoch()).members)
}

test "a host can't change which copies were stored when they ended" {
  was = a_season_later(confirmed_at(["bo"]))
  expect rule_against(each("bo", "olga", ""), was, a_season_later(Handover())) == handover_rule
}

test "copies are tracked only in the latest drawn season" {
  var over = club(:drawn)
  track(edit over, confirmed_at(["bo"]))
  over.seasons.put("2", season_that_is(:drawn))
  before = each(over, club(:open), club(:drawing))
  expect broken_rule(before, "bo", state => track(edit state, Handover()))
    == "copies are tracked only in the latest drawn season"
}

test "a departure is saved only for the member who leaves" {
  rule = "a departure is saved only for the member who leaves"
  expect broken_rule(club(:drawn), "ann", state => state.departures.put("ann", "1")) is none
  expect broken_rule(
    club(:drawn),
    each("bo", "olga", ""),
    state => state.departures.put("ann", "1"),
  ) == rule
}

test "a removed member's confirmations are deleted, and their hosts' advice is kept" {
  var state = club(:drawn), tx = saved_state.fake_tx("ann", Moment.epoch())
  track(edit state, confirmed_at(["bo"]))
  state.remove_member(edit tx, "ann")
  expect state.handovers.size() == 0

  track(edit state, gone_from(confirmed_at(["bo"]), "cy", :old))
  state.remove_member(edit tx, "ann")
  advice = gone_from(Handover(), "cy", :old).with_ended_stored(Set())
  expect state.handovers.get(("1", "ann")) == Private("ann", advice)
}

test "a removed member's rows are deleted, and nobody else's are" {
  var state = club(:drawn), tx = saved_state.fake_tx("ann", Moment.epoch())
  for member in ["ann", "bo"] {
    declare(edit state, member)
    place(edit state, member)
  }

  state.remove_member(edit tx, "ann")
  expect state.declarations.all().keys() == [("1", "bo")]
  expect state.placements.all().keys() == [("1", "bo")]
}
