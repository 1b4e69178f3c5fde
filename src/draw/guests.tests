import random

test "the guests agree with a plain sorted list" (seed: Int) {
  var rng = random.new(seed), guests = Guests()
  var model = List.filled_by(rng.below(4 * max_run_size), backup => {
    size_gb = 1 + rng.below(9)
    Guest { cost_gb: size_gb * rng.below(2), precedence: rng.below(99), backup, size_gb }
  })

  for guest in model { guests.add(guest) }
  for guest in model.split_off(rng.below(model.size + 1)) { guests.remove(guest) }
  model.sort()

  count = rng.below(model.size + 2)
  expect guests.runs.flat_map(run => copy run) == model and guests.get(count) == model.get(count)
  expect guests.size == model.size and guests.total_gb == model.sum(guest => guest.size_gb)
  expect guests.newcomers(count) == model.filter(guest => guest.cost_gb == 0).last_items(count)

  // From the last to the first, each stays if the room that's left has space for it.
  lacking_gb = rng.below(guests.total_gb + 2)
  var room_gb = model.first_items(count).sum(guest => guest.size_gb) - lacking_gb
  var expected = List<Guest>(), picked = List<Guest>()
  expect guests.pick_leavers(lacking_gb, count, guest => picked.push(guest)) == (room_gb >= 0)
  for guest in reverse model.first_items(if room_gb < 0 { 0 } else { count }) {
    if guest.size_gb <= room_gb { room_gb -= guest.size_gb } else { expected.push(guest) }
  }

  expect picked == expected
}
