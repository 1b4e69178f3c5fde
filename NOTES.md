# Notes

There are no open questions.

## Rules that must always hold
1. Two copies of my backup never share a region or a provider.
2. I'm never assigned more gigabytes than I offered, and nobody receives more than they offered.
3. If my backup is short of copies, I'm always told so.
4. I never host for, or am hosted by, someone I avoid, and my copies are never at my own house.
5. Nobody else, not even the organizer, can read or change my declaration or my placement list. Only a
   copy's owner and host can read its state or advice, or report it gone. Beyond that, my hosts learn
   only my name and each hosted backup's name and size, and those I host learn only my name, region
   and provider. They may still guess things from who is matched with whom.
6. A season is drawn once, from what was declared before it closed, and the draw never changes.
7. Only the organizer can close a season before its closing time.
8. Leaving never leaves the club without an organizer.
9. Within the search's limits, which README.md gives, my large copy isn't moved or ended for a new one
   if moving or ending a single smaller copy would serve as well.
10. If my offer covers a first copy of either of two backups, but not of both, it goes to the one that
    I listed first, so long as a host is found for it.
11. A copy counts as stored only if I confirmed it at that host, and since then it hasn't ended or been
    reported gone. It has nothing to send only if I confirmed it at today's size or more, and it hasn't
    since been drawn below today's size.
12. Unless one of us reports it gone, avoids the other or leaves, my old copy's host isn't told to
    delete it:
    - in the season that ends it, before its backup has all the whole copies that I want, or
    - in any season, if it was stored when it last ended, while I declare its backup and have no whole
      copy.
13. My declaration is renewed only if I asked for that in the season just before, and a renewal never
    overrides what I send or withdraw.
14. Two members with their own accounts are never taken for one.

## Other rules

### Members
- One server is one club. The join code alone controls who's in it, and nobody can be removed or change
  a password. Starting the server with a new `ORGANIZER_NAME` adds another organizer.
- Two members' names are the same just if they couldn't both join. So case is ignored, but Weiß
  isn't Weiss.
- Leaving deletes a member's declarations, lists and confirmations. Their drawn copies drop out of every
  season's lists, and those that they hosted count as missing until the next draw replaces them. Their
  buddies' stored lists still mention them, and the advice on earlier seasons' old copies doesn't change.
- A departed member's name may be used again. Whoever takes it starts afresh, and uploads everything. A
  copy that's drawn with the same names as an old one replaces it, and isn't listed as ended.
- The only organizer's password is checked before their leaving is refused, and nothing changes.
- A member may use 1,000 `idempotency-key`s a day, and then gets 429. Writes without one aren't counted.

### Seasons and declarations
- A season opens only once the last is drawn, and old seasons are kept for good.
- Members choose a region and a provider from the season's lists, so that two spellings can't pass
  for two providers. While the season is open, the organizer can add to those lists but not remove.
- Sizes are whole gigabytes of 10^9 bytes, and fractions are refused. An offer or a backup is at most
  10,000,000 GB, and a speed at most 1,000,000 Mbps. A name is at most 64 bytes. A season lists up to 200
  regions and 200 providers, and a member avoids up to 200 people.
- An offer counts in full, even if nobody uses it. A declaration that asks for more than it offers is
  accepted, and its backups come out short.
- Only a current member can be named in `avoid`. That also covers anyone who takes the name later, but
  not the same person under a new name.
- A renewal keeps every avoided name, even of someone who has left. It takes the new season's spelling
  of its region and provider, which may differ in case or in the spaces around it.
- A backup is known across seasons by its name, ignoring case. A renamed backup is a new one.
- A member without a declaration, sent or renewed, loses their copies and hosts none. So closing a
  season that has no declarations ends them all. Such a member gets a list of their old copies, and no
  report.

### The draw
- A copy goes whole to one host, who may share its owner's region or provider. The original at home
  isn't a copy.
- The draw goes in rounds, so that every backup has its chance of a first copy before any gets a second.
  Within a round, a host's space goes to existing copies, then to backups in the order that their owners
  listed them, then to the larger. Ties go by lot.
- A new copy goes, in order of preference, where the fewest gigabytes of existing copies move or end,
  where it shares neither region nor provider with its owner, to a host that uploads at least as fast
  as its owner, and to the host with the most room. Copies' states don't count, nor does an old copy
  that a host is keeping.
- An existing copy gives way in three cases:
  - **Its host no longer has room for all its copies.** The larger stays, and then the slower uploader's.
  - **Its owner's offer doesn't cover it.** Within a round, the offer goes to backups in the order listed,
    whether new or existing. So the last listed copy gives way, however large, but only if the earlier
    backup really gets a host, which may be the one that this frees.
  - **Another backup needs its room.** It may be moved for that, but it's only ended if its backup keeps
    at least as many copies as the other then has. At one host, two small copies give way before a single
    one that's less than their sum, unless that spares a still larger copy elsewhere. A copy that will
    end anyway doesn't count as free, so some small ones move in vain. A displaced copy then gets a second
    look, and goes back if a newcomer at its host can have free room, or a single smaller copy's place.
    To save it from ending, the smaller one ends unless its backup would then displace it anyway, and
    even if that may move a third, still larger copy. To spare it a mere move, the smaller one ends only
    if it could displace nothing, and no still smaller one could end instead.

### Lists and reports
- Copies are listed in order of the buddies' names, and then the backups'. The draw's order would give
  away which host is faster or has more room, and which backup its owner puts first.
- `upload_minutes` assumes the owner's full speed, one copy at a time.
- If the draw left a backup short, and the rest of the offer wouldn't cover another copy, the reason is
  `offer_too_small`, even if no host had room either.
- The report covers the regions and providers of a member's home and hosts. A backup survives if a
  copy or the original at home is outside the outage.

### Handing copies over
- A confirmation or a report that got 204 while a draw was under way counts in the new season.
- Any old copy that's listed may be reported gone while both sides are members, even if that changes
  nothing. A wrong season is refused before the copy is looked for.
- A drawn copy that's reported gone, and that the next draw ends, is `keep`, since it may have been
  sent again. A second report makes it `delete`.
- A copy whose owner leaves ends in the season that's latest then, so the next draw lists it for the
  last time. That goes for owners who left before there was advice, too.

### Data from earlier releases
- A stored copy holds the size that it was confirmed at, whatever it had shrunk to before the upgrade.
- A `keep` copy was stored when it ended if the season before shows it so. It's also taken to have been
  if nothing is recorded of its owner's copies in that season, which may be from before there were states.
- Copies that a draw ended before there was advice aren't listed again.
- An old copy that was left off one side's list, by taking two members for one, stays off it. The other
  side's advice follows the usual rules.
