// A host's copies, in the order that they give way.
import /src/declaration { BackupSize, Gigabytes }

pub data Guest {
  // The upload that's lost if it moves or ends, so it's 0 for a copy that's new this season.
  cost_gb: Gigabytes,
  // Of two copies that cost as much, the one with the lower precedence gives way first.
  precedence: Int,
  backup: Size,
  size_gb: BackupSize,
}

pub Guest is Ordered

const max_run_size = 128

pub type Guests {
  // One sorted list, cut into runs that aren't empty, since a host may have 20,000 copies and the
  // search makes millions of changes.
  pub readonly runs: List<List<Guest>> = [],
  pub readonly size: Int = 0,
  pub readonly total_gb: Int = 0,
}

pub fn Guests.new() -> Guests { Guests {} }

pub fn Guests.add(edit self, guest: Guest) {
  @size += 1
  @total_gb += guest.size_gb
  if @runs.is_empty() { return @runs.push([guest]) }

  (run, at) = @position(guest)
  @runs[run].insert(at, guest)
  if @runs[run].size > max_run_size {
    rest = @runs[run].split_off(max_run_size / 2)
    @runs.insert(run + 1, rest)
  }
}

pub fn Guests.remove(edit self, guest: Guest) {
  (run, at) = @position(guest)
  @size -= 1
  @total_gb -= @runs[run].remove(at).size_gb
  if @runs[run].is_empty() { _ = @runs.remove(run) }
}

fn Guests.position(self, guest: Guest) -> (Int, Int) {
  run = @runs[1..].partition_point(each => each[0] <= guest)
  (run, @runs[run].partition_point(other => other < guest))
}

pub fn Guests.get(self, index: Size) -> Guest? {
  var at: Int = index
  for run in @runs {
    if at < run.size { return run[at] }
    at -= run.size
  }

  none
}

// The last `count` of the copies that are new this season.
pub fn Guests.newcomers(self, count: Size) -> List<Guest> {
  var found = List<Guest>()
  for run in reverse @runs[..@runs.partition_point(each => each[0].cost_gb == 0)] {
    if found.size == count { break }
    found = run.filter(guest => guest.cost_gb == 0).last_items(count - found.size) + found
  }

  found
}

// Picks those of the first `reach` that leave to free this much, so that each later one stays if it
// can. Returns false, and picks none, if they can't free enough.
pub fn Guests.pick_leavers(self, lacking_gb: Int, reach: Int, leave: fn(Guest)) -> Bool {
  var spare_gb = -lacking_gb, left = reach, last = 0, end = 0
  while spare_gb < 0 {
    if left == 0 or last == @runs.size { return false }
    if end == @runs[last].size {
      last += 1
      end = 0
    } else {
      spare_gb += @runs[last][end].size_gb
      end += 1
      left -= 1
    }
  }

  for index, run in reverse @runs.first_items(last + 1) {
    for guest in reverse run[..if index == last { end } else { run.size }] {
      if guest.size_gb <= spare_gb { spare_gb -= guest.size_gb } else { leave(guest) }
    }
  }

  true
}

pub fn Guests.cost_to_free(self, lacking_gb: Int, reach: Int) -> Int? {
  if lacking_gb <= 0 { return 0 }
  var cost_gb = 0
  if not @pick_leavers(lacking_gb, reach, guest => { cost_gb += guest.cost_gb }) { return none }
  cost_gb
}
