# Reviews

## 2027-01-07, at f7edd61
I tried built handsets on loopback, the real main on simulated machines, and tours in memory. Gail
and Hal are guides, and the beat is the usual one.

### Bugs, worst first
**1. After a handover, no guide is told about a lost guest who was confirmed.** Seen in memory.
- Input: in a tour of 60, Gail is out of everyone's range with a latecomer, Cy. He joins, and she
  confirms it. She types `leave`, and Cy is then lost. A minute later she's back with the group, sees
  `you are signed out, confirmed by` Hal, and switches off 4 beats after that.
- Right answer: Hal gets `MISSING` for Cy, by rule 4 in NOTES.md. Cy was told that he's on the tour,
  and Gail kept her handset on for as long as it asked.
- What it did: nobody got an alert about Cy in the next 300 beats. He wasn't on Hal's roll, and Hal's
  count said `58 of 58 here`. That was 1 seed in 20, or 3 in 20 for a tour of 120, and none for 22.
- A dismissal is lost in the same way. Gail types `dismiss Ann` and `leave` while out of range, and
  hands over as above. In 2 seeds of 20 for a tour of 60, Hal never had Ann as signed out, though
  the ticket says that the news spreads.

**2. A guide who misses two extensions gets a false alert in free time.** Seen on built handsets.
- Input: Gail types `free 20s`, and Ann is switched off. At 10 s Hal's `roll` shows her `away`, and
  he's switched off. Gail types `free 10m` at 14 s, and `free 15m` at 24 s. Hal is switched on at 27 s.
- Right answer: Ann stays `away`, and sets off no alert. Free time never lapsed, and NOTES.md says
  that a guide who hears of an extension late "excuses again whoever was `away`". Neither of its
  exceptions applies. That's what happens without the `free 15m`.
- What it did: Hal showed `free time: 14m 57s left`, and 30 s later `MISSING: "Ann"`. His `roll` had
  her `missing` while Gail's had her `away`.

**3. A dismissal that was shown is lost, on a disk that works again.** Seen on simulated machines.
- Input: Gail and Ann are the tour, and Ann's handset dies. For the next 10 s Gail's disk takes 1.5 s
  for a sync, and from then on 800 ms. Gail types `dismiss Ann` 300 ms after `MISSING`, and sees
  `signed out`. Her handset is stopped at once, by SIGTERM or a power cut, and is started again.
- Right answer: `roll` shows Ann as `signed_out`, by rule 13. The disk had been working, as NOTES.md
  defines that, for over 20 s. That's what happens if it takes 800 ms throughout.
- What it did: `roll` showed `missing` after SIGTERM and `suspected` after the power cut, and the
  alert was repeated. The window is short: a dismissal 2 s after the alert was kept.

### For the owner to decide
README.md, NOTES.md or the ticket allows each of these. I tried them, and they could hurt someone.
- **Dismissing a dead handset can dismiss its spare.** Ann's spare has her name and address, as in
  the ticket's case 2, and she's `away` with it in free time. `dismiss Ann` signs out both, and no
  form of the command picks just the dead one. If she doesn't come back, the count says `2 of 2
  here`, and there's no alert. Like any dismissed handset that's out of range, hers says nothing.
- **For 10 s after a failed save, nothing is saved, even at a clean stop.** Gail's disk was full for
  one save. She dismissed Ann 3 s after it was mended, and stopped by SIGTERM 3 s later. Ann was
  reported missing again.
- **A late number undoes a dismissal** (open question 2). Gail sees `joined` for a dead handset, and
  30 s later `MISSING`.
- **A dismissal frees no place.** On a tour of 250 the spare is never confirmed, and the count says
  `248 of 248 here` without its user.
- **Already accepted, and still so.** Forty in single file set off 17 false alerts in three runs of
  five minutes, and 30 set off none. Losing one of two handsets with a copied folder gives no alert.
  A sign-out from three handsets away isn't confirmed. A guide whose clock is an hour fast turns
  `free 5m` into 65 minutes.

### No bug found in
- Dismissing 17 odd names, by name or as `roll` shows them, and some of them over IPv6. Huge lengths
  for `free`, and lines that are too long or aren't UTF-8.
- Dismissing twice, a guide's spare dismissing its old self, and a guide who hears only from a guest.
- Folders from before `dismiss`, with an alert and a free time in them. A store that's cut short is
  refused.
- 50 dismissals at once among 250 in memory, and the tour of 250 built handsets.

## 2027-01-07, second review, at 5f945b9
I looked mostly at what's around the protocol: the terminal, the disk and the socket. All three bugs
were seen on built handsets on loopback, at the usual beat. They're numbered on from the three above,
which I didn't try again.

### Bugs, worst first
**4. A disk whose writes are slow freezes the handset, so alerts are late or false.**
- Input: Gail, Ann and Bo are the tour. Each write on Gail's handset is made to take 5 s, by
  `strace -f -p PID -e inject=pwrite64:delay_enter=5s`, and Ann's handset dies.
- Right answer: `MISSING` in about 35 s. NOTES.md says that a slow or failing disk doesn't stop a
  running handset, which "waits at most a second for a save". If only syncs are slow, even at 45 s
  each, it takes 34 s.
- What it did: `MISSING` came after 154 s. With 45 s for each write there was none in the 156 s that
  I watched, and `roll` got no answer. With 1.5 s it was only 2 s late.
- On a guest's handset it gives a false alert. Ann's writes take 45 s, and Bo joins, so she has
  something to save. She's on and in range, and 33 s later Gail sees `MISSING: "Ann"`.

**5. An alert is lost for good if the guide's terminal is paused.**
- Input: on a tour of 221, Gail presses Ctrl-S and types `roll` once. A guest's handset dies, and
  a minute later she presses Ctrl-Q. On a tour of 22, it takes up to ten `roll`s.
- Right answer: `MISSING` is shown once the terminal runs again, as it is without the `roll`. That's
  rule 4, and README.md says "Every alert that a beat raises is printed".
- What it did: no `MISSING`, then or in the next minute, though a new `roll` had the guest `missing`.
  The only sign was a log line that "some writes were dropped". That's how the server library treats
  output, but here the output is the alert.

**6. A guest who was already being sought is excused by a late extension.** The timing is narrow.
- Input: Gail types `free 8s`, and Ann's handset dies. 2.5 s after the end, while Ann is being
  sought, Gail types `free 5s`, and 2 s later `free 45m`. Hal's handset is asleep (SIGSTOP) from 1 s
  before that until 4 s after it.
- Right answer: Hal gets `MISSING` 30 s after the first end, as Gail does, and as he does if he stays
  awake. NOTES.md says that a `free` after the end "doesn't excuse those who are still being sought".
- What it did: Hal had no alert a minute after that end. His `roll` showed Ann `away` with 44 minutes
  left, while Gail's showed her `missing`.

### For the owner to decide
README.md or NOTES.md allows each of these, or says nothing. I tried them, and they could hurt someone.
- **A relief guide excuses someone who is already missing.** Ann is `MISSING`, and Gail types
  `free 240m`. Hal joins as a guide, and Gail hands over to him and switches off. He sees `joined`
  for Ann, and his `roll` says `away`. No handset that's on shows that she's lost.
- **A guide who is off from one free time to the next gets false alerts.** Hal signs out and switches
  off while Ann is `away`. She's back for the end, and wanders off again in the next free time. He
  joins during that one, and gets `MISSING` 30 s later, while Gail has her `away`.
- **A handset whose disk can't be written won't start.** It exits with 1 and says why. So a guide who
  has been running on such a disk gets no more alerts after a restart.
- **On a poor network, a count misses people whom only one neighbor reaches.** In memory, 19 of 39
  were each in range of just one, and a fifth of packets were lost. The count said `31 of 39 here`,
  though nobody set off an alert in ten minutes. With no loss it had all 39.

### No bug found in
- A stranger who floods the guide's port during a count and a search.
- Standard input that's closed, a folder or endless zeros, and output that's closed or full.
- A disk that refuses writes for 25 s, and a folder that's replaced or deleted while in use. Each is
  logged, and the guide confirms nobody meanwhile. A second handset on a link to a folder is refused.
- 30,000 `leave`s and `join`s at once, and then a kill and a restart.
- Twenty guests and a guide whose syncs all take 900 ms, on simulated machines.
- In memory: 40 handsets in four awkward layouts for ten minutes, with and without loss, and tours of
  22 and 120 that scatter in threes for two free times. Real Wi-Fi still hasn't been tried.

## Since those reviews
Bugs 1, 2, 4, 5 and 6 are fixed, and so is the relief guide who excused a missing guest. The owner
accepted the other findings, which README.md gives as limits.
