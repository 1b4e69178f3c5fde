// Small clubs for the tests of the draw.
import /src/declaration { Gigabytes }
import ./board { Household }

pub fn house(
  region: Int,
  provider: Int,
  offered_gb: Gigabytes = 100,
  avoids: [Int] = [],
) -> Household {
  Household { region, provider, offered_gb, upload_mbps: 10, avoids: Set.of(avoids) }
}

// Households with these offers, which share no region or provider.
pub fn apart(offers: [Gigabytes]) -> List<Household> {
  List.filled_by(offers.size, at => house(at, at, offers[at]))
}
