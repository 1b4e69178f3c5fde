// A season takes declarations until it closes, and is then drawn.
import json { Json }
import ./label { Label }

// Members choose their region and provider from the season's lists. If they typed their own, "AT&T"
// and "ATT" would count as two providers that fail apart.
pub type Choices = List<Label>
  where 1 <= it.size <= 200 and label.are_distinct(it), "must be 1 to 200 different names"

// What the organizer decides.
pub data Terms { name: Label, closes_at: Moment, regions: Choices, providers: Choices }
pub Terms is Json

pub type Status = open | drawing | drawn

pub data Season { terms: Terms, status: Status }

// A season is closed from its closing time on, even if the step that saves that runs late.
pub fn Season.is_open(self, now: Moment) -> Bool {
  // The routes and the store's rules both call this, so they'd share a mistake in it.
  claim if @status is not :open or now >= @terms.closes_at { not result } else { result }

  @status is :open and now < @terms.closes_at
}

// Members may already have chosen any of the earlier regions and providers.
pub fn Terms.keeps_choices_of(self, earlier: Terms) -> Bool {
  earlier.regions.all(region => @regions.has(region))
    and earlier.providers.all(provider => @providers.has(provider))
}
