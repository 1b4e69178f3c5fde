// The one place that decides whether an old copy is `keep` or `delete`, for its owner and its host.
//
// A copy on a list is either *drawn* or *old*, and these are all the words for an old one:
// - Its `Kind` is on the list. Mostly it's *ended* for one season, and *older* after that.
// - It's *held over* if it's older, and this season's draw said to keep it. The next draw lists it
//   again, as it does an ended one. Any other older copy is being listed for the last time.
// - It's *released* once something in this season has let it go, such as a confirmation.
//
// Those last two are recorded in the owner's `Handover`. So an ended copy is `keep` until it's
// released, and an older one has to be held over as well.
import ./handover { CopyId, Handover }
import ./placement { Arrangement, Placements }

pub type Advice = keep | delete

// How a copy comes to be among a list's old ones.
pub type Kind =
  | ended      // This season's draw ended it.
  | older      // It was already old before this season's draw.
  | abandoned  // It's drawn, but its owner has left the club.
  | unadvised  // This season's draw ended it, before the server gave advice.

// It borrows, since a host's list can have tens of thousands.
pub data OldCopy { arrangement: read Arrangement, kind: Kind }

pub spec fn due(kind: Kind, id: CopyId, owners: Handover, has_buddy_left: Bool) -> Advice? {
  if kind is :unadvised { return none }
  must_stay = (kind is :ended or (kind is :older and owners.held_over.has(id)))
    and not owners.released.has(id)
    and not has_buddy_left
  if must_stay { :keep } else { :delete }
}

// `owners` is the handover of the copy's owner.
pub fn OldCopy.advice(self, host_id: Str, owners: Handover, has_buddy_left: Bool) -> Advice? {
  claim result == due(@kind, CopyId(host_id, @arrangement.backup), owners, has_buddy_left)

  backup = @arrangement.backup[..]
  may_go = match @kind {
    :ended => owners.is_released(host_id, backup)
    :older => not owners.is_held_over(host_id, backup) or owners.is_released(host_id, backup)
    :abandoned => true
    :unadvised => return none
  }

  if may_go or has_buddy_left { :delete } else { :keep }
}

spec fn all_as(kind: Kind, copies: [Arrangement]) -> [OldCopy] {
  copies.map(arrangement => OldCopy { arrangement, kind })
}

pub spec fn old_as_owner(own: Placements) -> [OldCopy] {
  all_as(if own.has_advice { :ended } else { :unadvised }, own.no_longer_stored)
    + all_as(:older, own.older_stored)
}

pub spec fn old_as_host(own: Placements, departed: Set<Text>) -> [OldCopy] {
  all_as(if own.has_advice { :ended } else { :unadvised }, own.no_longer_hosting)
    + all_as(:older, own.older_hosting)
    + all_as(:abandoned, own.hosting).filter(each => departed.has(each.arrangement.buddy.id))
}

// The member's old copies at other houses.
pub fn owned_copies(own: Placements) -> List<OldCopy> {
  claim result == old_as_owner(own)

  of_kind(ended_kind(own), own.no_longer_stored) + of_kind(:older, own.older_stored)
}

// The old copies at the member's house. `departed` has the ids of the owners who have left.
pub fn hosted_copies(own: Placements, departed: Set<Text>) -> List<OldCopy> {
  claim result == old_as_host(own, departed)

  of_kind(ended_kind(own), own.no_longer_hosting)
    + of_kind(:older, own.older_hosting)
    + of_kind(:abandoned, own.hosting).filter(each => departed.has(each.arrangement.buddy.id))
}

fn ended_kind(own: Placements) -> Kind {
  if own.has_advice { :ended } else { :unadvised }
}

fn of_kind(kind: Kind, copies: [Arrangement]) -> List<OldCopy> {
  copies.map(arrangement => OldCopy { arrangement, kind })
}
