// Plays a random club through several seasons, and judges each reply by what the members sent and
// were told before. It knows only the HTTP API and NOTES.md, so keep it free of the server's code.
import json { Json }
import random { Rng }
import server/scenarios { TestClient, kill, start }
import ./scenes { close_and_draw, confirm, declare_json, log_in, open_season, report_gone, sign_up }

// Each pair is two accounts, though Unicode's case folding makes their names equal.
const names: List<Text> = ["weiß", "weiss", "ﬁn", "fin", "ſam", "sam"]
const regions: List<Text> = ["North", "South", "East", "West"]
const providers: List<Text> = ["Cable", "Fiber", "Phone", "Radio"]

data Wanted { name: Text, size_gb: Int, copies: Int }

data Form is Json {
  offered_gb: Int,
  upload_mbps: Int,
  region: Text,
  provider: Text,
  avoid: List<Text>,
  backups: List<Wanted>,
  renew: Bool,
}

data Declared is Json { declaration: Form, renewed: Bool }

data Held {
  host: Text,
  region: Text,
  provider: Text,
  state: Text,
  upload_gb: Int,
  upload_minutes: Int,
}

data Listed {
  name: Text,
  size_gb: Int,
  copies_wanted: Int,
  copies_stored: Int,
  copies_missing: Int,
  short_because: List<Text>,
  copies: List<Held>,
}

data Hosted { member: Text, backup: Text, size_gb: Int, state: Text }
Hosted is Ordered

data Line { member: Text, backup: Text, size_gb: Int, advice: Text }
Line is Ordered

data MemberList is Json {
  backups: List<Listed>,
  hosting: List<Hosted>,
  hosting_gb: Int,
  no_longer_stored: List<Line>,
  no_longer_hosting: List<Line>,
}

data Survival { name: Text, copies_left: Int, survives: Bool, stored_left: Int, survives_now: Bool }
data Outage { name: Text, home_is_down: Bool, backups: List<Survival> }

data Report is Json {
  short_backups: List<Listed>,
  unfinished_backups: List<Listed>,
  region_outages: List<Outage>,
  provider_outages: List<Outage>,
}

data Pairing {
  owner: Text,
  host: Text,
  backup: Text,
  size_gb: Int,
  // Its size in each season from its last confirmation on. A pending copy has none.
  stored_sizes: List<Int> = [],
}

// A copy that has ended. One side may have left since, and passed their name to a new account.
data OldCopy {
  pairing: Pairing,
  may_go: Bool = false,
  has_owner: Bool = true,
  has_host: Bool = true,
  // Whether it was already old before this season's draw, and whether that draw said to delete it.
  is_repeat: Bool,
  is_last_listing: Bool = false,
}

// Which hosts are `drawn` is the server's choice, and all else in a reply follows from that.
data Club {
  members: Map<Text, TestClient>,
  forms: Map<Text, Form> = Map(),
  forms_before: Map<Text, Form> = Map(),
  // Whose form was renewed, and not sent.
  renewed: Set<Text> = Set(),
  drawn: List<Pairing> = [],
  drawn_before: List<Pairing> = [],
  old_copies: List<OldCopy> = [],
  // Who has left and joined again under the same name, since `drawn_before`.
  rejoined: Text? = none,
}

pub fn play(seed: Int) {
  olga = log_in("olga")
  var rng = random.new(seed), club = Club { members: Map.of(names, name => (name, sign_up(name))) }
  for _ in 0..7 {
    path = open_season(olga)
    club.renew()
    club.check_declarations(path)
    club.declare_at_random(path, edit rng)
    close_and_draw(olga, path)
    club.read_draw(path)
    club.end_copies()
    club.check_rules()
    club.check_replies(path)

    club.hand_over_at_random(path, edit rng)
    leaver = names[rng.below(names.size)]
    if rng.below(2) == 0 { club.leave(leaver) }
    club.hand_over_at_random(path, edit rng)

    kill()
    start([])
    club.check_replies(path)
  }
}

fn Club.renew(edit self) {
  @forms_before = copy @forms
  @forms.retain((name, form) => form.renew and @members.has(name))
  @renewed = Set.of(@forms.keys())
  for name in @renewed { @forms[name].renew = false }
}

fn Club.declare_at_random(edit self, path: Str, edit rng: Rng) {
  for name in @members.keys() {
    if @renewed.has(name) and rng.below(2) == 0 { continue }
    if rng.below(6) != 0 { @declare_for(name, path, edit rng) } else { @withdraw(name, path) }
  }

  // This comes last, so that others may already be avoiding the old account.
  @rejoined = none
  if rng.below(2) == 0 {
    name = names[rng.below(names.size)]
    @leave(name)
    @members[name] = sign_up(name)
    @declare_for(name, path, edit rng)
    @rejoined = name
  }
}

// Each copy may be confirmed, and then reported gone by anyone.
fn Club.hand_over_at_random(edit self, path: Str, edit rng: Rng) {
  for at in 0..@drawn.size {
    Pairing { owner, host, backup, size_gb, .. } = @drawn[at]
    are_members = @members.has(owner) and @members.has(host)
    if @members.has(owner) and rng.below(3) != 0 {
      expect confirm(@members[owner], path, backup, host).status()
        == if are_members { 204 } else { 404 }
      if are_members { @drawn[at].stored_sizes = [size_gb] }
      @release_old_copies()
    }

    if @is_reported_gone(@drawn[at], path, edit rng) { @drawn[at].stored_sizes = [] }
  }

  for at in 0..@old_copies.size {
    OldCopy { pairing, has_owner, has_host, .. } = @old_copies[at]
    if has_owner and has_host and @is_reported_gone(pairing, path, edit rng) {
      @old_copies[at].may_go = true
    }
  }
}

fn Club.end_copies(edit self) {
  // A copy whose owner has left was shown to its host as old already.
  ended = @drawn_before.map(pairing => {
    is_repeat = not @members.has(pairing.owner) or pairing.owner == @rejoined
    OldCopy { pairing, is_repeat }
  })

  repeats = @old_copies
    .filter(each => not each.is_last_listing)
    .map(each => OldCopy { ..each, is_repeat: true })
  @old_copies = (ended + repeats).filter(
    each => find(@drawn, each.pairing.owner, each.pairing.host, each.pairing.backup) is none
  )
  for edit each in @old_copies {
    if each.pairing.owner == @rejoined { each.has_owner = false }
    if each.pairing.host == @rejoined { each.has_host = false }
  }

  @release_old_copies()
  for edit each in @old_copies { each.is_last_listing = each.is_repeat and each.may_go }
}

fn Club.release_old_copies(edit self) {
  for at in 0..@old_copies.size {
    ended = @old_copies[at]
    if ended.may_go or not @may_go_now(ended) { continue }

    // Whatever the rules for advice are, they mustn't cost anyone their backup.
    expect @whole_copies(ended.pairing) > 0
      or declared(@forms, ended.pairing) is none
      or not ended.pairing.is_stored()
      or @have_parted(ended)
    @old_copies[at].may_go = true
  }
}

fn Club.may_go_now(self, ended: OldCopy) -> Bool {
  if @have_parted(ended) { return true }
  whole = @whole_copies(ended.pairing)
  wanted = declared(@forms, ended.pairing)
  if not ended.is_repeat { return wanted?.copies == whole }
  is_dropped = wanted is none and declared(@forms_before, ended.pairing) is none
  whole > 0 or is_dropped or not ended.pairing.is_stored()
}

// Whether either side avoids the other, or has left.
fn Club.have_parted(self, ended: OldCopy) -> Bool {
  Pairing { owner, host, .. } = ended.pairing
  not (ended.has_owner and ended.has_host and @members.has(owner) and @members.has(host))
    or (@forms.get(owner)?.avoid else []).has(host)
    or (@forms.get(host)?.avoid else []).has(owner)
}

// How many the pairing's backup has.
fn Club.whole_copies(self, pairing: Pairing) -> Int {
  @drawn.count(each => {
    each.owner == pairing.owner
      and each.backup == pairing.backup
      and each.upload_gb() == 0
      and @members.has(each.host)
  })
}

fn declared(forms: Map<Text, Form>, pairing: Pairing) -> Wanted? {
  (try forms.get(pairing.owner)).backups.first_where(wanted => wanted.name == pairing.backup)
}

fn Club.is_reported_gone(self, pairing: Pairing, path: Str, edit rng: Rng) -> Bool {
  Pairing { owner, host, backup, .. } = pairing
  caller = names[rng.below(names.size)]
  if not @members.has(caller) or rng.below(2) == 0 { return false }
  is_allowed = (caller == owner or caller == host) and @members.has(owner) and @members.has(host)
  expect report_gone(@members[caller], path, owner, backup, host).status()
    == if is_allowed { 204 } else { 404 }
  is_allowed
}

fn Club.leave(edit self, name: Str) {
  if @members.swap_remove(name) is some(member) { expect member.delete("/me").status() == 204 }

  // The forms may already be next season's, so nothing else is judged here.
  for edit each in @old_copies {
    if each.pairing.owner == name or each.pairing.host == name { each.may_go = true }
  }
}

fn Club.declare_for(edit self, name: Str, path: Str, edit rng: Rng) {
  var form = Form {
    offered_gb: rng.below(80),
    upload_mbps: 1 + rng.below(50),
    region: regions[rng.below(regions.size)],
    provider: providers[rng.below(providers.size)],
    avoid: @members.keys().filter(_ => rng.below(8) == 0),
    backups: List.filled_by(rng.below(4), at => Wanted {
      name: "disk {at}",
      size_gb: 1 + rng.below(15),
      copies: 1 + rng.below(4),
    }),
    renew: rng.below(2) == 0,
  }

  // Most members only resize their backups, so that some copies last for several seasons.
  if @forms_before.get(name) is some(before) and rng.below(3) != 0 {
    backups = before.backups.map(wanted => Wanted { ..wanted, size_gb: 1 + rng.below(15) })
    form = Form { ..before, avoid: form.avoid, backups, renew: form.renew }
  }

  reply = declare_json(@members[name], path, json.encode(form))
  expect json.decode<Declared>(reply.body) == Declared { declaration: form, renewed: false }
  @forms[name] = form
  _ = @renewed.swap_remove(name)
}

fn Club.withdraw(edit self, name: Str, path: Str) {
  expect @members[name].delete("{path}/declaration").status()
    == if @forms.has(name) { 204 } else { 404 }
  _ = @forms.swap_remove(name)
}

fn Club.check_declarations(self, path: Str) {
  for name, member in @members {
    reply = member.get("{path}/declaration")
    if @forms.get(name) is some(declaration) {
      expect json.decode<Declared>(reply.body)
        == Declared { declaration, renewed: @renewed.has(name) }
    } else {
      expect reply.status() == 404
    }
  }
}

fn Club.read_draw(edit self, path: Str) {
  @drawn_before = replace(edit @drawn, [])
  for owner, _ in @forms {
    for listed in json.decode<MemberList>(@members[owner].get("{path}/placements").body).backups {
      @drawn.append(listed.copies.map(held => {
        var pairing = Pairing {
          owner,
          host: held.host,
          backup: listed.name,
          size_gb: listed.size_gb,
        }

        if owner != @rejoined
            and held.host != @rejoined
            and find(@drawn_before, owner, held.host, listed.name) is some(before)
            and before.is_stored() {
          pairing.stored_sizes = before.stored_sizes + [listed.size_gb]
        }

        pairing
      }))
    }
  }
}

fn Club.hosts(self, owner: Str, backup: Str) -> List<Text> {
  @drawn
    .filter(each => each.owner == owner and each.backup == backup)
    .map(each => each.host)
    .sorted()
}

fn Club.received_gb(self, owner: Str) -> Int {
  @drawn.filter(each => each.owner == owner).sum(each => each.size_gb)
}

fn Club.check_rules(self) {
  for name, form in @forms {
    expect @drawn.filter(each => each.host == name).sum(each => each.size_gb) <= form.offered_gb
    expect @received_gb(name) <= form.offered_gb
    for wanted in form.backups {
      hosts = @hosts(name, wanted.name)
      expect hosts.size <= wanted.copies
      expect Set.of(hosts.map(host => @forms[host].region)).size == hosts.size
      expect Set.of(hosts.map(host => @forms[host].provider)).size == hosts.size
      expect not hosts.any(
        host => host == name or form.avoid.has(host) or @forms[host].avoid.has(name)
      )
    }
  }
}

fn Club.check_replies(self, path: Str) {
  @check_declarations(path)
  for name, member in @members {
    (list, report) = (member.get("{path}/placements"), member.get("{path}/report"))
    expected = @expected_list(name)
    has_old_copies = expected.no_longer_stored.size + expected.no_longer_hosting.size > 0
    if @forms.has(name)
        or has_old_copies
        or @drawn_before.any(each => each.owner == name or each.host == name) {
      expect json.decode_strict<MemberList>(list.body) == expected
    }

    if not @forms.has(name) {
      expect report.status() == 404
      continue
    }

    expect json.decode_strict<Report>(report.body) == Report {
      short_backups: expected.backups.filter(listed => listed.copies.size < listed.copies_wanted),
      unfinished_backups: expected.backups.filter(
        listed => listed.copies.any(held => held.state == "pending")
      ),
      region_outages: @expected_outages(name, expected.backups, form => form.region),
      provider_outages: @expected_outages(name, expected.backups, form => form.provider),
    }
  }
}

fn find(pairings: [Pairing], owner: Str, host: Str, backup: Str) -> Pairing? {
  pairings.first_where(each => each.owner == owner and each.host == host and each.backup == backup)
}

fn Pairing.line(self, member: Str, may_go: Bool) -> Line {
  Line {
    member,
    backup: @backup,
    size_gb: @size_gb,
    advice: if may_go { "delete" } else { "keep" },
  }
}

fn Pairing.is_stored(self) -> Bool { not @stored_sizes.is_empty() }

fn Pairing.state(self) -> Text {
  if @is_stored() { "stored" } else { "pending" }
}

fn Pairing.upload_gb(self) -> Int { @size_gb - (@stored_sizes.min() else 0) }

fn Club.expected_list(self, name: Str) -> MemberList {
  as_owner = @old_copies.filter(each => each.has_owner and each.pairing.owner == name)
  as_host = @old_copies.filter(each => each.has_host and each.pairing.host == name)
  abandoned = @drawn.filter(each => each.host == name and not @members.has(each.owner))
  hosting = @drawn
    .filter(each => each.host == name and @members.has(each.owner))
    .map(each => {
      Hosted { member: each.owner, backup: each.backup, size_gb: each.size_gb, state: each.state() }
    })
    .sorted()
  MemberList {
    backups: (@forms.get(name)?.backups else []).map(wanted => @expected_backup(name, wanted)),
    hosting,
    hosting_gb: hosting.sum(line => line.size_gb),
    no_longer_stored: as_owner
      .map(each => each.pairing.line(each.pairing.host, each.may_go))
      .sorted(),
    no_longer_hosting: (
      as_host.map(each => each.pairing.line(each.pairing.owner, each.may_go))
        + abandoned.map(each => each.line(each.owner, may_go: true))
    ).sorted(),
  }
}

fn Club.expected_backup(self, owner: Str, wanted: Wanted) -> Listed {
  Wanted { name, size_gb, copies: copies_wanted } = wanted
  hosts = @hosts(owner, name)
  copies = hosts.filter(host => @members.has(host)).map(host => {
    Form { region, provider, .. } = @forms[host]
    pairing = find(@drawn, owner, host, name) else panic("it was drawn")
    upload_gb = pairing.upload_gb()
    upload_minutes = (upload_gb * 8_000).ceil_div(@forms[owner].upload_mbps * 60)
    Held { host, region, provider, state: pairing.state(), upload_gb, upload_minutes }
  })

  var short_because = List<Text>()
  if hosts.size < copies_wanted {
    is_covered = @received_gb(owner) + size_gb <= @forms[owner].offered_gb
    short_because.push(if is_covered { "no_host_found" } else { "offer_too_small" })
  }

  if copies.size < hosts.size { short_because.push("host_left") }
  Listed {
    name,
    size_gb,
    copies_wanted,
    copies_stored: copies.count(held => held.state == "stored"),
    copies_missing: copies_wanted - copies.size,
    short_because,
    copies,
  }
}

fn Club.expected_outages(
  self,
  owner: Str,
  backups: [Listed],
  depends_on: fn(Form) -> Text,
) -> List<Outage> {
  houses = backups.flat_map(listed => listed.copies.map(held => held.host)) + [copy owner]
  Set.of(houses.map(house => depends_on(@forms[house]))).keys().sorted().map(name => {
    home_is_down = depends_on(@forms[owner]) == name
    survivals = backups.map(listed => {
      left = listed.copies.filter(held => depends_on(@forms[held.host]) != name)
      stored_left = left.count(held => held.state == "stored")
      Survival {
        name: listed.name,
        copies_left: left.size,
        survives: left.size > 0 or not home_is_down,
        stored_left,
        survives_now: stored_left > 0 or not home_is_down,
      }
    })

    Outage { name, home_is_down, backups: survivals }
  })
}
