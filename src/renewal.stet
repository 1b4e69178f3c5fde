// Works out the declaration that a member starts a season with, from theirs in the season before.
import ./declaration { Declaration, Site }
import ./label { Label }
import ./season { Terms }

// A season's regions and providers, by their keys. Looking through its lists for each of 1,000
// members would take too long.
pub type Spellings { regions: Map<Text, Label>, providers: Map<Text, Label> }

pub fn Spellings.new(terms: Terms) -> Spellings {
  claim result.are_of(terms)

  Spellings { regions: by_key(terms.regions), providers: by_key(terms.providers) }
}

pub spec fn Spellings.are_of(self, terms: Terms) -> Bool {
  spells(@regions, terms.regions) and spells(@providers, terms.providers)
}

spec fn spells(keyed: Map<Text, Label>, choices: [Label]) -> Bool {
  (every choice in choices { keyed.has(label.key(choice)) })
    and every key, choice in keyed { choices.has(choice) and label.key(choice) == key }
}

// Whether it asked to be renewed, and the new season lists its region and its provider.
pub spec fn is_due(earlier: Declaration, terms: Terms) -> Bool {
  earlier.renewal is :asked
    and (any region in terms.regions { label.key(region) == label.key(earlier.site.region) })
    and any provider in terms.providers { label.key(provider) == label.key(earlier.site.provider) }
}

// Whether `earlier` asked to be renewed, and `later` says all that it said, in the season's
// spelling.
pub spec fn renews(later: Declaration, earlier: Declaration, terms: Terms) -> Bool {
  earlier.renewal is :asked
    and later.renewal is :renewed
    and later.offered_gb == earlier.offered_gb
    and later.upload_mbps == earlier.upload_mbps
    and later.avoid == earlier.avoid
    and later.backups == earlier.backups
    and terms.regions.has(later.site.region)
    and terms.providers.has(later.site.provider)
    and label.key(later.site.region) == label.key(earlier.site.region)
    and label.key(later.site.provider) == label.key(earlier.site.provider)
}

fn by_key(choices: [Label]) -> Map<Text, Label> {
  claim spells(result, choices)

  Map.of(choices, choice => (label.key(choice), choice))
}

// The draw compares sites as they're spelled, so one that the season doesn't list isn't renewed. It
// could pass for another region or provider than the same one under its new name.
pub fn renewed(earlier: Declaration, spellings: Spellings) -> Declaration? {
  claim every terms: Terms {
    if spellings.are_of(terms) {
      (result is not none) == is_due(earlier, terms)
        and if result is some(later) { renews(later, earlier, terms) }
    }
  }

  if earlier.renewal is not :asked { return none }
  site = Site {
    region: try spellings.regions.get(label.key(earlier.site.region)),
    provider: try spellings.providers.get(label.key(earlier.site.provider)),
  }

  Declaration { ..earlier, site, renewal: :renewed }
}

// The store's rules judge `renewed` by this, so keep the two apart.
pub fn is_renewal_of(later: Declaration, earlier: Declaration, terms: Terms) -> Bool {
  claim result == renews(later, earlier, terms)

  earlier.renewal is :asked
    and later == Declaration { ..earlier, site: later.site, renewal: :renewed }
    and is_listed_as(later.site.region, earlier.site.region, terms.regions)
    and is_listed_as(later.site.provider, earlier.site.provider, terms.providers)
}

fn is_listed_as(later: Label, earlier: Label, choices: [Label]) -> Bool {
  choices.has(later) and label.key(later) == label.key(earlier)
}
