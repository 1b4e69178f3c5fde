# Notes

## Open questions
- **Should an old copy that's drawn back to its host, and ends again before it's confirmed, be kept
  through later draws?** Taken as no, since it was pending when it last ended. But its host may still
  have the only stored copy, and is told `delete` at the next draw.

## Settled questions
- A declaration isn't renewed if the new season doesn't list its region or provider, and nobody is
  warned.
- `delete` is final, even if the copies that replaced the old one are then lost.
- The draw doesn't favor a host who's keeping an old copy, and that copy doesn't count toward their
  offer.
- The original at home isn't a copy. A host may share the owner's region or provider.
- An owner may learn their hosts' regions and providers. Guesses from who is matched with whom are
  accepted.
- "Offered" means offered, even if nobody uses it. Three copies of 100 GB need an offer of 300 GB.
- A backup with fewer copies beats an existing arrangement.
- A member without a declaration, sent or renewed, loses their copies and hosts none. So closing a
  season that has no declarations ends them all.
- Within a round, an owner's offer goes to their backups in the order listed, whether new or existing.
  An existing copy gives way only if the earlier backup really gets a host.
- The limits of 100 moves and six passes are accepted, since shortages are reported. Within them, a
  newcomer goes where the fewest gigabytes move or end. So are the limits on second looks and on
  endings that are tried.
- Ending a small copy doesn't "serve as well" if its backup would then displace the large one anyway.
  That it could displace some other copy is no reason to end the large one, even if the other is
  larger still. That other one may then move.
- At one host, two small copies give way before a single one that's less than their sum, unless that
  spares a still larger copy elsewhere.
- An owner's last listed copy gives way for their offer, however large. The earlier backup may also use
  the room that this frees at its host.
- A copy doesn't count as free because it will end anyway, so some small ones move in vain.
- A departed member's name may be used again. It can't be put in `avoid` until it is, and someone who
  returns under a new name isn't avoided.
- The join code alone controls the membership, for now. Nobody can be removed or change a password.
  An organizer may leave only while another remains.
- Old seasons are kept for good.
- An earlier season's advice doesn't change when someone leaves. Their drawn copies still drop out of
  every season's lists.
- A drawn copy that's reported gone, and that the next draw ends, is `keep`, since it may have been
  sent again. A second report makes it `delete`.
- A copy whose owner leaves ends in the season that's latest then, so the next draw lists it for the
  last time. That goes for owners who left before there was advice, too.

## Rules that must always hold
1. Two copies of my backup never share a region or a provider.
2. I'm never assigned more gigabytes than I offered.
3. Nobody receives more space than they offered others.
4. If my backup is short of copies, I'm always told so.
5. I never host for, or am hosted by, someone I avoid, and my copies are never at my own house.
6. Nobody else, not even the organizer, can read or change my declaration or my placement list.
   My hosts learn only my name, each hosted backup's name and size, and their own copy's state or
   advice. Those I host learn my name, region and provider.
7. A season is drawn once, from what was declared before it closed, and the draw never changes.
8. Only the organizer can close a season before its closing time.
9. Leaving never leaves the club without an organizer.
10. Within the search's limits, which README.md gives, my large copy isn't moved or ended for a new
    one if moving or ending a single smaller copy would serve as well.
11. If my offer covers a first copy of either of two backups, but not of both, it goes to the one that
    I listed first, so long as a host is found for it.
12. A copy counts as stored only if I confirmed it at that host, and since then it hasn't ended or been
    reported gone.
13. In the season that ends my copy, its host isn't told to delete it before its backup has all the
    whole copies that I want, unless one of us reports it gone, avoids the other or leaves.
14. Nobody but a copy's owner and host, not even the organizer, can read its state or advice, or report
    it gone.
15. My declaration is renewed only if I asked for that, in the season just before.
16. A renewal never overrides what I send or withdraw.
17. A copy has nothing to send only if I confirmed it at today's size or more, and it hasn't since been
    drawn below today's size.
18. A copy that was stored when it ended never turns `delete` while I declare its backup and have no
    whole copy, unless one of us reports it gone, avoids the other or leaves.
19. Two members with their own accounts are never taken for one.

## Other rules
- One server is one club, and a season opens only once the last is drawn.
- Members choose a region and a provider from the season's lists, so that two spellings can't pass
  for two providers. While the season is open, the organizer can add to those lists but not remove.
- A copy goes whole to one host. Sizes are whole gigabytes of 10^9 bytes, and fractions are refused.
- An offer or a backup is at most 10,000,000 GB, and a speed at most 1,000,000 Mbps. A name is at most
  64 bytes. A season lists up to 200 regions and 200 providers, and a member avoids up to 200 people.
- A member may use 1,000 `idempotency-key`s a day, and then gets 429. Writes without one aren't counted.
- A declaration that asks for more than it offers is accepted, and its backups come out short.
- Only a current member can be named in `avoid`. It also covers anyone who takes that name later.
- Two members' names are the same just if they couldn't both join. So case is ignored, but Weiß
  isn't Weiss.
- A renewal takes the new season's spelling of its region and provider, which may differ in case or in
  the spaces around it.
- A renewal keeps every avoided name, even of someone who has left.
- A backup is known across seasons by its name, ignoring case. A renamed backup is a new one.
- Every backup has its chance of a first copy before any gets a second. Within a round, a host's
  space goes to existing copies, then to backups in the order that their owners listed them, then to
  the larger. Ties go by lot.
- When a host no longer has room for all its existing copies, the larger stays, and then the slower
  uploader's.
- A new copy goes, in order of preference, where the fewest gigabytes of existing copies move or end,
  where it shares neither region nor provider with its owner, to a host that uploads at least as fast
  as its owner, and to the host with the most room.
- An existing copy may be moved to let some backup have one more. It's only ended for another's
  room if its backup keeps at least as many copies as that one then has.
- The draw chooses hosts whatever the copies' states. A confirmation or a report that got 204 while it
  was under way counts in the new season.
- `upload_minutes` assumes the owner's full speed, one copy at a time.
- A stored copy in older data holds the size that it was confirmed at, whatever it has shrunk to since.
- Any old copy that's listed may be reported gone while both sides are members, even if that changes
  nothing. A wrong season is refused before the copy is looked for.
- In older data, a `keep` copy was stored if the season before shows it so. It's also taken to have
  been if nothing is recorded of its owner's copies in that season, which may be from before there
  were states.
- An old copy that an earlier release left off one side's list, by taking two members for one, stays
  off it. The other side's advice follows the usual rules.
- Copies that a draw ended before there was advice have no `advice` field, and aren't listed again.
- Copies are listed in order of the buddies' names, and then the backups'. The draw's order would give
  away which host is faster or has more room, and which backup its owner puts first.
- The report covers the regions and providers of a member's home and hosts. A backup survives if a
  copy or the original at home is outside the outage.
- A member who sits a season out gets a list of their old copies, and no report.
- Leaving the club deletes a member's declarations, lists and confirmations. Copies that they hosted
  count as missing at once, and are replaced at the next draw. Their buddies' stored lists still mention
  them, and the advice that their hosts were given is kept.
- Someone who joins under a name that was used before starts afresh, and uploads everything. A copy
  that's drawn with the same names as an old one replaces it, and isn't listed as ended.
- Starting the server with a new `ORGANIZER_NAME` adds another organizer. The only one can't leave:
  once their password has passed, they get 409 `last_organizer`, and nothing changes.
