# Reviews

## 2027-01-08, at c292f86

A second review of the same code, which looked where the one below didn't. It found one more bug, which
is rare. The bugs and questions are numbered on from that review's, which are all still open. Sizes and
offers are in GB, and "× 2" means two copies.

### Bugs

**3. A newcomer can end a 1,000 GB copy where ending a 1 GB copy would do.** Everyone is at 20 Mbps, and
avoids nobody. Ann, Bo and Cy declare this in both seasons, and Di only in the second.

| Member | Site | Offer | Backup | Its hosts in the first season |
|-|-|-|-|-|
| Ann | North, Cable | 2,300 | films, 1,000 × 2 | Bo and Cy |
| Bo | North, Cable | 1,200 | notes, 1 × 2 | Ann and Cy |
| Cy | South, Fiber | 1,100 | vms, 1,100 × 1 | Ann |
| Di | South, Fiber | 1,200 | mail, 1,200 × 1 | |

- **The right answer** leaves the films alone, and puts the mail at Ann's, who lacks just 1 GB for it.
  Either the notes lose their copy there, or the vms move to Di and nobody is short. That's rule 10 in
  NOTES.md. Its exception for a small copy that would displace the large one anyway doesn't apply, since
  the notes could go back to Ann's without touching the films. The club is far from the search's limits.
- **What it did,** in 20 draws of 20: the mail went to Bo, and the films' stored copy there ended. They
  were one short, with `no_host_found`. With the same declarations in a third season they still were,
  and Bo was told `delete`.
- If Cy avoids Di, the films keep both copies, and the notes lose one, in 20 draws of 20.
- In about 25,000 random clubs that took in newcomers, I saw a larger copy end like this once. I
  looked only where there was a single newcomer with a single copy.

### For the owner to decide

A ticket, NOTES.md or a claim allows each of these. I saw each, and each could hurt a member.

8. **Should `delete` stand once the replacement is lost?** Ann confirms her one new copy at Cy's, which
   releases the old one at Bo's. Cy then reports his gone, or leaves. Bo is still told to delete what's
   now the only copy.
9. **Should the draw favor a host who's still keeping an old copy?** Ann's one copy is stored at Bo's.
   She misses a season, and he's told `keep`. When she's back, Bo has room, but the copy goes to Cy, who
   has more. She has all 100 to send again, and Bo is told `delete` before any of it has arrived.
10. **Should the advice give away who avoids whom?** Ann's copy at Bo's ends, since he offers 0. Straight
    after the draw he reads `delete` if she avoids him, and `keep` if she doesn't, with the same hosts
    drawn. No reason is shown, but there are few others. README.md's "buddies can't tell their speed,
    offer or avoid list when the same hosts are drawn" doesn't hold of old copies.
11. **Should a backup that shrinks and grows again have nothing to send?** Ann's copy is confirmed at
    100. She declares 10 in the next season, when Bo offers and hosts just 10, and 100 in the third. It's
    then `stored`, with an `upload_gb` of 0, though 90 may be missing.

### What else I tried, and found right

- 42,000 draws of random clubs of 4 to 40, six seasons at a time. None left usable room free, gave
  room to a third copy that another backup's second could use, or moved a copy that could have stayed in
  free room. Declaring the same again changed six draws, each to give some backup another copy, and cost
  nobody their only one.
- 22 draws of 1,000 members, made to be crowded or lopsided. The slowest took 13 s. A club of
  1,000 that renewed, with 200 avoided names each and long accented names throughout, took 10 s.
- Data written by builds of the two earlier releases, and opened after a kill: with a season open, just
  closed, or drawn and with an owner gone.
- Writes that failed while a draw was being saved, and a draw that ran out of memory. Each season stayed
  `drawing`, and was drawn once there was room.
- The three busiest hosts leaving during a draw, after eight full seasons, and then a kill. The 1,001st
  declaration, 1,200 seasons and their pages, and a closing time moved each way.
- Organizers added under a member's name, an email address and a departed organizer's name. One
  idempotency key used by two members, after logging out, and by a namesake. Misspelled and repeated
  fields, which are refused.

## 2027-01-08, at 9f2dbda

Two bugs, both seen in the built server, and both rare. Sizes and offers are in GB.

### Bugs

**1. The draw takes two members, such as Weiß and Weiss, for one.** Both can join, and each has their
own account. The same goes for joining as `ﬁn` and `fin`. Ann and the two are in different regions, on
different providers. With Weil in place of Weiß, each case below gets the right answer.

| Input | The right answer | What it did |
|-|-|-|
| Ann avoids Weiß, offers 100, and wants one copy of photos, of 100. Weiss offers 100, and nobody else declares. | The photos go to Weiss, whom she doesn't avoid. | They get no copy, with `no_host_found`. Her declaration shows only Weiß in `avoid`. |
| Weiß's photos are stored at Ann's. Next season Weiß sits out, and Weiss's photos are drawn to Ann. | Ann's `no_longer_hosting` has Weiß's photos, with `keep`, as Weiß's own list does (README.md, "Handing copies over"). | Weiß's only copy vanishes from Ann's list, with no advice in this season or the next, while Weiß is told `keep`. Ann gets 404 for reporting it gone, so Weiß isn't told if she clears it out. |
| Ann's one copy of photos is stored at Weiß's. Next season Weiß offers 0, so it's drawn to Weiss, and Ann confirms it. | Both Ann and Weiß have the old copy, with `delete`. | Ann's list has no old copy, and she gets 404 for reporting it gone. Weiß is still told `keep`. |

**2. The busiest host can get 500 for their placement list, every time.** One of 1,000 members offers
10,000,000. The other 999 share a region and a provider, offer 20, and each want one copy of 20 backups
of 1. A backup's name is 28 `Ё`s, its number and the year, which is at most 64 bytes. The next season
is the same, with the new year in the names.

- The right answer is the host's list, with 19,980 copies and as many old ones. It's all within the
  limits, and README.md says that a member who has a list gets it.
- `GET /seasons/:id/placements` gave that host 500 `over_cpu` on five tries of five, on an idle server
  with four cores. So did a third season, also after a restart. The host can't learn what to keep or
  delete, though their guests' lists send copies there.
- It took names that odd to fail here. With ordinary ones in English, German, Russian, Greek, Japanese
  and Vietnamese, the third season's list came in 0.2 to 0.4 s, as the client timed it. The request's
  limit is 0.25 s of CPU, so a slower machine may fail on those too.

### For the owner to decide

README.md, NOTES.md or a claim allows each of these. I saw each, and each could hurt a member.

1. **Should the last stored copy ever be `delete`?** Ann's only copy, at Bo's, ends. The next draw
   tells Bo to delete it, though her new one is still pending. The same comes of an organizer closing
   two empty seasons in a row, which ends everyone's copies and can't be undone.
2. **Should an outgrown copy release a whole one?** Bo's copy was confirmed at 10, and Cy's at 100, the
   backup's size now. Ann goes down to one copy. The draw keeps Bo's, with 90 still to send, and at once
   tells Cy to delete the only whole one.
3. **Should a renewal fail with no warning?** This is NOTES.md's open question. The organizer opens a
   season with Bo's region under another name, and adds the old name a moment later. Bo isn't renewed,
   and nobody is told. Ann, who was renewed, loses her copy at Bo's. The ticket has no such exception.
4. **Should a member be able to go on avoiding someone who has left?** Ann's renewed declaration avoids
   Bo, who has left. Sending it back with `renew` true gets 400, which doesn't say which name is at
   fault. She drops the name, Bo joins again, and her photos are drawn to him.
5. **Should the organizer be able to remove a member?** Two extra accounts, each offering 10,000,000,
   were drawn both copies of all four real members' backups. Anyone with the join code can do that.
6. **Should a copy to `keep` count toward its host's offer?** Bo offers 100, and is told to host 100 and
   to keep another 100.
7. **Should a shortage give both of its reasons?** Ann offers 100, and lists photos of 100, then mail of
   10. The only host offers 10, and takes the mail. The photos say only `offer_too_small`. A larger
   offer doesn't help, and she learns of `no_host_found` a season later.

### What else I tried, and found right

- 24,000 draws of random clubs of 3 to 7, against a checker of my own: the placement rules, free room
  left unused, needless moves, a large copy giving way for a smaller one, and an owner's order.
- Clubs of 1,000, with up to 100,000 copies. The slowest draw took 15 s. Three crowded clubs that all
  renewed moved no copy. One draw had a member leave and the server killed while it ran.
- Two openings, a departure and a confirmation at once, 40 times, with a kill before the timed closing
  in half of them. An opening repeated by its key, after a withdrawal and a kill, renewed nobody again.
- A stranger, a member acting as the organizer, and odd names, numbers, dates and values of `renew`.
- A second server on the same data and a journal cut short, which are both refused, and data reached
  through a link.
