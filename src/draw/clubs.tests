// Small clubs for the tests of the draw.
import random
import /src/declaration { Gigabytes }
import ./board { Household, Need }

pub fn house(
  region: Int,
  provider: Int,
  offered_gb: Gigabytes = 100,
  avoids: [Int] = [],
) -> Household {
  Household { region, provider, offered_gb, upload_mbps: 10, avoids: Set.of(avoids) }
}

// Households with these offers, which share no region or provider.
pub fn apart(offers: [Gigabytes]) -> List<Household> {
  List.filled_by(offers.size, at => house(at, at, offers[at]))
}

// A club with too little space to go round, and former hosts that may no longer be allowed.
pub fn crowded(seed: Int) -> (List<Household>, List<Need>) {
  var rng = random.new(seed), households = List<Household>(), needs = List<Need>()
  size = 2 + rng.below(9)
  for owner in 0..size {
    households.push(house(rng.below(4), rng.below(4), rng.below(60), avoids: [rng.below(2 * size)]))
    for _ in 0..rng.below(4) {
      former_hosts: List<Size> = List.filled_by(rng.below(3), _ => rng.below(size))
      needs.push(Need { owner, size_gb: 1 + rng.below(15), copies: 1 + rng.below(4), former_hosts })
    }
  }

  (households, needs)
}
