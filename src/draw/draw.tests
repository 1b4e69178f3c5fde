import /src/declaration { BackupSize }
import ./entrants { drawn, entrant, person }

fn photos(size_gb: BackupSize) -> Backup { Backup { name: "photos", size_gb, copies: 1 } }

fn photos_with(buddy: Str) -> Arrangement {
  Arrangement { buddy: person(buddy), backup: "photos", size_gb: 10 }
}

// Bo hosts 10 GB of Ann's photos.
fn first_season() -> Map<Text, Placements> {
  drawn([entrant("ann", backups: [photos(10)]), entrant("bo")])
}

test "both sides are told of a new copy" {
  outcome = first_season()
  expect outcome["ann"].drawn_copies() == [photos_with("bo")]
  expect outcome["bo"].hosting == [photos_with("ann")]
}

test "a copy stays at its host, whatever its size and however its name is now written" {
  backup = Backup { ..photos(each(4, 10, 13)), name: "Photos" }
  outcome = drawn(
    [entrant("cy", offered_gb: 900), entrant("bo"), entrant("ann", backups: [backup])],
    first_season(),
  )
  expect outcome["ann"].backups[0].replicas.map(each => each.host) == [person("bo")]
  expect outcome["ann"].no_longer_stored == [] and outcome["bo"].no_longer_hosting == []
}

test "a copy moves when its host sits out, shrinks or avoids its owner" {
  var club: List<Entrant> = [entrant("ann", backups: [photos(10)]), entrant("cy")]
  bo: Entrant? = each(none, entrant("bo", offered_gb: 9), entrant("bo", avoid: ["ann"]))
  if bo is some(changed) { club.push(changed) }

  outcome = drawn(club, first_season())
  expect outcome["ann"].drawn_copies() == [photos_with("cy")]
  expect outcome["ann"].no_longer_stored == [photos_with("bo")]
  expect outcome["bo"].no_longer_hosting == [photos_with("ann")]
}

test "an owner who sits out is told that their copies have ended" {
  expect drawn([], first_season())["ann"]
    == Placements { no_longer_stored: [photos_with("bo")], has_advice: true }
}

test "a member who goes on sitting out gets one more list, and then no more" {
  third = drawn([], drawn([], first_season()))
  expect third["ann"] == Placements { older_stored: [photos_with("bo")], has_advice: true }
  expect third["bo"] == Placements { older_hosting: [photos_with("ann")], has_advice: true }
  expect drawn([], third).is_empty()
}

test "copies that ended before there was advice aren't listed again" {
  var second = drawn([], first_season())
  for name in ["ann", "bo"] { second[name].has_advice = false }
  expect drawn([], second).is_empty()
  expect drawn([entrant("bo")], second)["bo"].older_hosting == []
}
