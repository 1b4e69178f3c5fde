// Small clubs, each drawn for two seasons. What they expect holds whatever the lots.
import random
import /src/declaration { Backup, BackupSize, CopyCount, Gigabytes, Site }
import /src/placement { Arrangement, Placements }
import ./draw { Entrant }
import ./entrants { drawn, entrant, person }

// A name may be followed by the number of a group, as in "ann 3".
fn member(name: Str, offered_gb: Gigabytes, backups: [Backup] = [], avoid: [Str] = []) -> Entrant {
  site = match name.cut(' ').0 {
    "cy" | "di" => Site { region: "South", provider: "Fiber" }
    "ed" => Site { region: "East", provider: "Phone" }
    else => Site { region: "North", provider: "Cable" }
  }

  entrant(name, offered_gb, backups, avoid, site)
}

fn backup(name: Str, size_gb: BackupSize, copies: CopyCount = 1) -> Backup {
  Backup { name, size_gb, copies }
}

fn by_lot(seed: Int, take club: List<Entrant>) -> List<Entrant> {
  var lots = random.new(seed)
  lots.shuffle(edit club)
  club
}

// The hosts of each backup, by name.
fn hosts(list: Placements) -> List<List<Text>> {
  list.backups.map(placed => placed.replicas.map(replica => replica.host.name).sorted())
}

// Only Cy can take Flo's vms, and only Ed can take Ann's twenty copies from Cy.
fn group(number: Int) -> List<Entrant> {
  flo = "flo {number}"
  [
    member("ann {number}", 200, List.filled_by(20, at => backup("disk {at}", 10)), avoid: [flo]),
    member("cy {number}", 200),
    member("ed {number}", 200, avoid: [flo]),
    member(flo, 200, [backup("vms", 200)]),
  ]
}

test "twenty small copies move for a large one, in one group or in each of eleven" (seed: Int) {
  numbers = List.filled_by(each(1, 11), number => number)
  groups = numbers.map(number => {
    strangers = numbers.filter(other => other != number).flat_map(group).map(each => each.person)
    var members = group(number)
    for edit each in members { each.declared.avoid.extend(strangers) }
    members
  })

  first = drawn(by_lot(seed, groups.flat_map(members => copy members[..2])))
  next = drawn(by_lot(seed, groups.flat_map(members => copy members)), first)
  for number in numbers {
    expect hosts(first["ann {number}"]).all(names => names == ["cy {number}"])
    expect hosts(next["ann {number}"]).all(names => names == ["ed {number}"])
    expect hosts(next["flo {number}"]) == [["cy {number}"]]
  }
}

// With an offer of 100, Bo only has room for the taxes once the films have gone.
test "a new backup that's listed first takes the offer from an existing one" (seed: Int) {
  (films, bo) = (backup("films", 95), member("bo", each(500, 100)))
  first = drawn(by_lot(seed, [member("ann", 100, [films]), bo]))
  next = drawn(by_lot(seed, [member("ann", 100, [backup("taxes", 10), films]), bo]), first)
  expect hosts(next["ann"]) == [["bo"], []]
  expect not next["ann"].backups[1].offer_covers_more
  expect next["ann"].no_longer_stored
    == [Arrangement { buddy: person("bo"), backup: "films", size_gb: 95 }]
  expect next["bo"].no_longer_hosting
    == [Arrangement { buddy: person("ann"), backup: "films", size_gb: 95 }]
}

test "an existing copy doesn't give way to a backup that no host can take" (seed: Int) {
  (films, bo) = (backup("films", 95), member("bo", 100))
  first = drawn(by_lot(seed, [member("ann", 200, [films]), bo]))
  next = drawn(by_lot(seed, [member("ann", 200, [backup("vms", 150), films]), bo]), first)
  expect hosts(next["ann"]) == [[], ["bo"]] and next["ann"].no_longer_stored == []
}

// The films go to Cy and Ed, and the notes to Di and Ed as far as there's room.
fn films_and_notes(notes_copies: CopyCount, ed_gb: Gigabytes) -> List<Entrant> {
  var di = member("di", 1)
  di.declared.upload_mbps = 10
  [
    member("ann", 2_000, [backup("films", 1_000, 2)], avoid: ["bo", "di", "flo"]),
    member("bo", 2, [backup("notes", 1, notes_copies)], avoid: ["cy", "flo"]),
    member("cy", 1_000),
    di,
    member("ed", ed_gb, avoid: ["flo"]),
  ]
}

test "a newcomer ends a small copy at a slow host, and not a large one at a fast host" (seed: Int) {
  club = films_and_notes(2, 1_001)
  first = drawn(by_lot(seed, club))
  expect hosts(first["ann"]) == [["cy", "ed"]] and hosts(first["bo"]) == [["di", "ed"]]

  next = drawn(by_lot(seed, club + [member("flo", 1, [backup("keys", 1)])]), first)
  expect hosts(next["flo"]) == [["di"]]
  expect hosts(next["ann"]) == [["cy", "ed"]] and next["ann"].no_longer_stored == []
  expect hosts(next["bo"]) == [["ed"]] and next["bo"].backups[0].offer_covers_more
}

test "a newcomer moves a small copy, though a large one's host has more room" (seed: Int) {
  club: List<Entrant> = [
    member("ann", 1_000, [backup("films", 1_000)], avoid: ["bo", "di", "flo"]),
    member("bo", 10, [backup("notes", 10)], avoid: ["cy", "flo"]),
    member("cy", 1_005),
    member("di", 10),
  ]

  first = drawn(by_lot(seed, club))
  expect hosts(first["ann"]) == [["cy"]] and hosts(first["bo"]) == [["di"]]

  newcomers: List<Entrant> = [
    member("ed", 1_010, avoid: ["flo"]),
    member("flo", 10, [backup("keys", 10)]),
  ]
  next = drawn(by_lot(seed, club + newcomers), first)
  expect hosts(next["flo"]) == [["di"]] and hosts(next["bo"]) == [["ed"]]
  expect hosts(next["ann"]) == [["cy"]] and next["ann"].no_longer_stored == []
}

test "a newcomer moves a small first copy, and doesn't end a large second one" (seed: Int) {
  first = drawn(by_lot(seed, films_and_notes(1, 1_000)))
  expect hosts(first["ann"]) == [["cy", "ed"]] and hosts(first["bo"]) == [["di"]]

  next =
    drawn(by_lot(seed, films_and_notes(1, 1_001) + [member("flo", 1, [backup("keys", 1)])]), first)
  expect hosts(next["flo"]) == [["di"]] and hosts(next["bo"]) == [["ed"]]
  expect hosts(next["ann"]) == [["cy", "ed"]] and next["ann"].no_longer_stored == []
}

// Ending the notes' copy at Ann's makes room for the mail, but they can get it back by moving the
// vms.
test "a newcomer doesn't end a large copy, though the small one could move a larger" (seed: Int) {
  club: List<Entrant> = [
    member("ann", 2_300, [backup("films", 1_000, 2)]),
    member("bo", 1_200, [backup("notes", 1, 2)]),
    member("cy", 1_100, [backup("vms", 1_100)]),
  ]

  first = drawn(by_lot(seed, club))
  expect hosts(first["ann"]) == [["bo", "cy"]] and hosts(first["bo"]) == [["ann", "cy"]]
  expect hosts(first["cy"]) == [["ann"]]

  next = drawn(by_lot(seed, club + [member("di", 1_200, [backup("mail", 1_200)])]), first)
  expect hosts(next["ann"]) == [["bo", "cy"]] and next["ann"].no_longer_stored == []
  expect hosts(next["di"]) == [["ann"]]
  expect hosts(next["bo"]) == [["ann", "cy"]] and hosts(next["cy"]) == [["di"]]
}
