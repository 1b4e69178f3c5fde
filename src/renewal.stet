// Works out the declaration that a member starts a season with, from theirs in the season before.
import ./declaration { Declaration, Site }
import ./label { Label }
import ./season { Terms }

// A season's regions and providers, by their keys. Looking through its lists for each of 1,000
// members would take too long.
pub type Spellings { regions: Map<Text, Label>, providers: Map<Text, Label> }

pub fn Spellings.new(terms: Terms) -> Spellings {
  Spellings { regions: by_key(terms.regions), providers: by_key(terms.providers) }
}

fn by_key(choices: [Label]) -> Map<Text, Label> {
  Map.of(choices, choice => (label.key(choice), choice))
}

// The draw compares sites as they're spelled, so one that the season doesn't list isn't renewed. It
// could pass for another region or provider than the same one under its new name.
pub fn renewed(earlier: Declaration, spellings: Spellings) -> Declaration? {
  if earlier.renewal is not :asked { return none }
  site = Site {
    region: try spellings.regions.get(label.key(earlier.site.region)),
    provider: try spellings.providers.get(label.key(earlier.site.provider)),
  }

  Declaration { ..earlier, site, renewal: :renewed }
}

// The store's rules judge `renewed` by this, so keep the two apart.
pub fn is_renewal_of(later: Declaration, earlier: Declaration, terms: Terms) -> Bool {
  earlier.renewal is :asked
    and later == Declaration { ..earlier, site: later.site, renewal: :renewed }
    and is_listed_as(later.site.region, earlier.site.region, terms.regions)
    and is_listed_as(later.site.provider, earlier.site.provider, terms.providers)
}

fn is_listed_as(later: Label, earlier: Label, choices: [Label]) -> Bool {
  choices.has(later) and label.key(later) == label.key(earlier)
}
