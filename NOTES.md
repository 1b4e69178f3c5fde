# Notes

## Open questions
- **Is the original at home one of the "copies"?** Taken as no. A host may share the owner's region
  or provider, since that beats having no copy, but the draw prefers one that doesn't.
- **How private are a host's region and provider?** An outage report can't be given without them, so
  an owner learns those of their own hosts. Nobody is shown anyone else's offer, speed or avoid list.
  But those decide who is matched with whom, so a member can still make guesses from that.
- **Does "offered others" mean what was offered, or what others ended up using?** Taken as what was
  offered. Every copy counts, so three copies of 100 GB need an offer of 300 GB. A member who avoids
  everyone that needs space can still receive it, and host nothing.
- **Which wins when space is short, an existing arrangement or a backup with fewer copies?** Taken as
  the backup with fewer copies: an old third copy gives way to a newcomer's first.
- **Does a declaration carry over to the next season?** Taken as no. A member who doesn't declare
  loses their copies and hosts none, so closing a season before anyone has declared ends them all.
- **How hard should the draw search?** It favors speed. A large backup can get no copy because over
  100 small ones would have to move, and a newcomer can displace a large copy at one host where a
  small one at another would have done. Shortages are reported. A deeper search would take longer.
- **May a name be used again once its member has left?** Taken as yes, so a stranger can take it, even
  the organizer's. A departed name can't be put in `avoid`, and someone who returns under a new name
  isn't avoided. The alternative is to keep every name for good.
- **Who controls the membership?** Anyone with the join code may make any number of accounts, enough
  to fill a season, and the organizer can't remove one. Nobody can change a password.
  The alternative is invitations, and a route that removes a member.
- **How long are old seasons kept?** For good, and in memory. The largest takes about 90 MB to save.

## Rules that must always hold
1. Two copies of my backup never share a region or a provider.
2. I'm never assigned more gigabytes than I offered.
3. Nobody receives more space than they offered others.
4. If my backup is short of copies, I'm always told so.
5. I never host for, or am hosted by, someone I avoid, and my copies are never at my own house.
6. Nobody else, not even the organizer, can read or change my declaration or my placement list.
   My hosts learn only my name and each hosted backup's name and size, and those I host learn my
   name, region and provider.
7. A season is drawn once, from what was declared before it closed, and the draw never changes.
8. Only the organizer can close a season before its closing time.
9. Leaving never leaves the club without an organizer.

## Other rules
- One server is one club, and a season opens only once the last is drawn.
- Members choose a region and a provider from the season's lists, so that two spellings can't pass
  for two providers. While the season is open, the organizer can add to those lists but not remove.
- A copy goes whole to one host. Sizes are whole gigabytes of 10^9 bytes, and fractions are refused.
- An offer or a backup is at most 10,000,000 GB, and a speed at most 1,000,000 Mbps. A name is at most
  64 bytes. A season lists up to 200 regions and 200 providers, and a member avoids up to 200 people.
- A member may use 1,000 `idempotency-key`s a day, and then gets 429. Writes without one aren't counted.
- A declaration that asks for more than it offers is accepted, and its backups come out short.
- Only a current member can be named in `avoid`. It also covers anyone who takes that name later.
- A backup is known across seasons by its name, ignoring case. A renamed backup is a new one.
- Every backup has its chance of a first copy before any gets a second. Within a round, a host's
  space goes to existing copies, then to backups in the order that their owners listed them, then to
  the larger. Ties go by lot.
- Within a round, an owner's offer goes to their backups in the order listed, whether new or existing.
  An existing copy gives way only if the earlier backup really gets a host.
- When a host no longer has room for all its existing copies, the larger stays, and then the slower
  uploader's.
- A new copy goes, in order of preference, where the fewest gigabytes of existing copies move or end,
  where it shares neither region nor provider with its owner, to a host that uploads at least as fast
  as its owner, and to the host with the most room.
- An existing copy may be moved to let some backup have one more. The search tries to move up to 100
  copies for each one, and stops after six passes. What it hasn't placed by then is reported short.
- A kept copy's `upload_gb` is what the backup has grown by. `upload_minutes` assumes the owner's full
  speed, one copy at a time.
- Copies are listed in order of the buddies' names, and then the backups'. The draw's order would give
  away which host is faster or has more room, and which backup its owner puts first.
- The report covers the regions and providers of a member's home and hosts. A backup survives if a
  copy or the original at home is outside the outage.
- A member who sits a season out gets a list of what has ended, and no report.
- Leaving the club deletes a member's declarations and lists. Copies that they hosted count as
  missing at once, and are replaced at the next draw. Their buddies' stored lists still mention them.
- Someone who joins under a name that was used before starts afresh, and uploads everything. A copy
  that's drawn with the same names as an old one replaces it, and isn't listed as ended.
- Starting the server with a new `ORGANIZER_NAME` adds another organizer. The only one can't leave:
  once their password has passed, they get 409 `last_organizer`, and nothing changes.
