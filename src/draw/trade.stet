// One host can shut out two others, by sharing a region with one and a provider with the other.
// Trading it for both gains a copy.
//
// Hosts are the edges of a graph from regions to providers, and a backup's hosts are a matching in
// it. A trade is an augmenting path, so if there's none, no choice of these hosts gives more
// copies.
import ./board { Household }

pub data Trade { given_up: List<Size>, gained: List<Size> }

// Returns a trade that gains one copy and gives up as few of `hosts` as it can. Earlier candidates
// are preferred.
pub fn find(households: [Household], hosts: [Size], candidates: [Size]) -> Trade? {
  var unfinished = Deque<Trade>(), tried = Set<Size>()
  unfinished.push_back(Trade { given_up: [], gained: [] })
  while unfinished.pop_front() is some(Trade { given_up, gained }) {
    for candidate in candidates {
      Household { region, provider, .. } = households[candidate]
      fills_a_gap = match given_up.last() {
        some(last) => households[last].region == region
        none => hosts.all(host => households[host].region != region)
      }

      if not fills_a_gap { continue }
      rival = hosts.first_where(host => households[host].provider == provider)
        else return Trade { given_up, gained: gained + [candidate] }
      if not tried.has(rival) {
        tried.add(rival)
        unfinished.push_back(Trade { given_up: given_up + [rival], gained: gained + [candidate] })
      }
    }
  }

  none
}
