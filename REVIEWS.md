# Reviews

## 2027-01-07, at f7edd61
I tried built handsets on loopback, the real main on simulated machines, and tours in memory. Gail
and Hal are guides, and the beat is the usual one.

### Bugs, worst first
**1. After a handover, no guide is told about a lost guest who was confirmed.** Seen in memory.
- Input: in a tour of 60, Gail is out of everyone's range with a latecomer, Cy. He joins, and she
  confirms it. She types `leave`, and Cy is then lost. A minute later she's back with the group, sees
  `you are signed out, confirmed by` Hal, and switches off 4 beats after that.
- Right answer: Hal gets `MISSING` for Cy, by rule 4 in NOTES.md. Cy was told that he's on the tour,
  and Gail kept her handset on for as long as it asked.
- What it did: nobody got an alert about Cy in the next 300 beats. He wasn't on Hal's roll, and Hal's
  count said `58 of 58 here`. That was 1 seed in 20, or 3 in 20 for a tour of 120, and none for 22.
- A dismissal is lost in the same way. Gail types `dismiss Ann` and `leave` while out of range, and
  hands over as above. In 2 seeds of 20 for a tour of 60, Hal never had Ann as signed out, though
  the ticket says that the news spreads.

**2. A guide who misses two extensions gets a false alert in free time.** Seen on built handsets.
- Input: Gail types `free 20s`, and Ann is switched off. At 10 s Hal's `roll` shows her `away`, and
  he's switched off. Gail types `free 10m` at 14 s, and `free 15m` at 24 s. Hal is switched on at 27 s.
- Right answer: Ann stays `away`, and sets off no alert. Free time never lapsed, and NOTES.md says
  that a guide who hears of an extension late "excuses again whoever was `away`". Neither of its
  exceptions applies. That's what happens without the `free 15m`.
- What it did: Hal showed `free time: 14m 57s left`, and 30 s later `MISSING: "Ann"`. His `roll` had
  her `missing` while Gail's had her `away`.

**3. A dismissal that was shown is lost, on a disk that works again.** Seen on simulated machines.
- Input: Gail and Ann are the tour, and Ann's handset dies. For the next 10 s Gail's disk takes 1.5 s
  for a sync, and from then on 800 ms. Gail types `dismiss Ann` 300 ms after `MISSING`, and sees
  `signed out`. Her handset is stopped at once, by SIGTERM or a power cut, and is started again.
- Right answer: `roll` shows Ann as `signed_out`, by rule 13. The disk had been working, as NOTES.md
  defines that, for over 20 s. That's what happens if it takes 800 ms throughout.
- What it did: `roll` showed `missing` after SIGTERM and `suspected` after the power cut, and the
  alert was repeated. The window is short: a dismissal 2 s after the alert was kept.

### For the owner to decide
README.md, NOTES.md or the ticket allows each of these. I tried them, and they could hurt someone.
- **Dismissing a dead handset can dismiss its spare.** Ann's spare has her name and address, as in
  the ticket's case 2, and she's `away` with it in free time. `dismiss Ann` signs out both, and no
  form of the command picks just the dead one. If she doesn't come back, the count says `2 of 2
  here`, and there's no alert. Like any dismissed handset that's out of range, hers says nothing.
- **For 10 s after a failed save, nothing is saved, even at a clean stop.** Gail's disk was full for
  one save. She dismissed Ann 3 s after it was mended, and stopped by SIGTERM 3 s later. Ann was
  reported missing again.
- **A late number undoes a dismissal** (open question 2). Gail sees `joined` for a dead handset, and
  30 s later `MISSING`.
- **A dismissal frees no place.** On a tour of 250 the spare is never confirmed, and the count says
  `248 of 248 here` without its user.
- **Already accepted, and still so.** Forty in single file set off 17 false alerts in three runs of
  five minutes, and 30 set off none. Losing one of two handsets with a copied folder gives no alert.
  A sign-out from three handsets away isn't confirmed. A guide whose clock is an hour fast turns
  `free 5m` into 65 minutes.

### No bug found in
- Dismissing 17 odd names, by name or as `roll` shows them, and some of them over IPv6. Huge lengths
  for `free`, and lines that are too long or aren't UTF-8.
- Dismissing twice, a guide's spare dismissing its old self, and a guide who hears only from a guest.
- Folders from before `dismiss`, with an alert and a free time in them. A store that's cut short is
  refused.
- 50 dismissals at once among 250 in memory, and the tour of 250 built handsets.
