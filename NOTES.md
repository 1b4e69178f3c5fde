# Notes

## Open questions
- **Is the original at home one of the "copies"?** Taken as no. A host may share the owner's region
  or provider, since that beats having no copy, but the draw prefers one that doesn't.
- **How private are a host's region and provider?** An outage report can't be given without them, so
  an owner learns those of their own hosts. Nobody is shown anyone else's offer, speed or avoid list.
- **Does "offered others" mean what was offered, or what others ended up using?** Taken as what was
  offered. Every copy counts, so three copies of 100 GB need an offer of 300 GB.
- **Which wins when space is short, an existing arrangement or a backup with fewer copies?** Taken as
  the backup with fewer copies: an old third copy gives way to a newcomer's first.

## Rules that must always hold
1. Two copies of my backup never share a region or a provider.
2. I'm never assigned more gigabytes than I offered.
3. Nobody receives more space than they offered others.
4. If my backup is short of copies, I'm always told so.
5. I never host for, or am hosted by, someone I avoid, and my copies are never at my own house.
6. Nobody else, not even the organizer, can read or change my declaration or my placement list.
7. A season is drawn once, from what was declared before it closed, and the draw never changes.
