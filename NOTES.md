# Notes

There are no open questions about the spec.

## Rules that must always hold
1. If I answer the guide, or a neighbor who tries me for the guide, I don't set off an alert.
2. Once I'm suspected, only a newer incarnation number clears me. No late or repeated packet does.
   A guide's dismissal ends the search, but never makes me look present.
3. Once I've signed out or been dismissed, I'm not reported missing.
4. If I'm lost, the guide is told, whatever restarts meanwhile, unless a guide has dismissed me.
   Free time or a paused screen only puts that alert off, and never loses it.
5. Only my handset raises my number, and it never goes back, even after a restart.
6. Nobody outside the tour can speak for me.
7. My handset only says "you are signed out" once a guide has confirmed it, unless I'm a guide and
   know of no other who is still on the tour. If I'm a guide, whoever confirms it is watching
   everyone whom I was watching.
8. Once I've been told that someone is missing, they stay missing on my roll until I'm told that
   they're found or signed out. That outlasts a restart of my handset on a working disk, and so does
   a dismissal that I've been shown.
9. While I'm excused I set off no alert. Free time never hides someone whom its giver was already
   seeking, and an unbroken one keeps everyone else excused.
10. No late or repeated packet stretches a free time past the end that a guide gave, or brings back
    one that has ended or been replaced on my handset.
11. I'm only counted as here if I answered after that count began.
12. Only a guide on the tour can dismiss anyone, and only those whom they named.

## Other rules
These are the rules that neither SPEC.md nor README.md gives.

### Alerts
- A neighbor reaches a guest "in time" if the answer gets back to the guide within 60 beats of the
  guide learning of the suspicion. A guide who can hear nobody is alerted about everybody who isn't
  excused.
- Each guide gets their own alerts, including about the other guides. Guests get none.
- A guide is alerted once for each disappearance. After a restart, the handset searches for the full
  60 beats and alerts once more.
- A late packet with a newer number clears a suspicion, once. The guide may see `found`, and then
  gets a new alert.
- A suspicion with a newer number starts the 60 beats again. It doesn't take back an alert, or make
  anyone excused.
- Time that the guide's handset spends asleep or signed out doesn't count against a guest.
- Whoever is missing stays so on a handset that signs out, or starts again without `--guide`.

### Joining and signing out
- A handset is known by a random id in its data folder, so two guests may share a name. One that
  loses its folder joins as someone new, and its old self is reported missing unless dismissed.
- A guide who loses their folder gets the roll back from the guests who ping their address. If they
  had signed out, the guests don't, so they need `--join`.
- Someone who signs out where nobody can hear is reported missing, until their handset gets through.
- One guide's confirmation is enough to switch off. The other guides learn of the sign-out from the
  group, and one who can reach nobody who knows gets an alert.
- A guide and a guest who have each come back without the other hearing find each other by chance.
  That takes about one beat for each member who has signed out.
- A guide who signs out confirms nobody. Her handover takes at most 60 beats within one neighbor of
  the other guide, with working disks and no loss. She waits for as long as he has one of her
  members signed out with the very number that she has them on the tour with. Once her wait has
  ended, only a restart begins it again, though a guide who comes back is shown confirming it.

### Disks, restarts and terminals
- A working disk is one that saves within a second. Alerts wait for it, so a sluggish one puts off
  later alerts too. After a save that failed or took longer, alerts don't wait for their own.
- A slow, full or failing disk doesn't stop a running handset, and a failed save is logged. A guide
  with such a disk sees who joins or signs out, and gets alerts, but keeps the guest waiting for a
  confirmation. A handset that restarts meanwhile may give a number twice.
- A sign-out that the guest's own disk lost is only logged. If they switch on again near the tour
  they're back on it, and are reported missing when they go.
- A handset that dies just as it shows a missing guest's `found` or `signed out`, or the ending of
  free time, shows it when it starts again, so that line may come twice. One that dies just before
  an alert may start with the guest `missing`.
- A handset keeps running when its standard input ends, and when its output is closed.
- Any number of lines can wait for a paused screen. But a `roll` that's typed while 1,000 are
  waiting lists nobody, and says that it was cut short.

### Free time
- Of two orders, the one that was given later by the clock wins, whether it's `free` or `gather`. A
  tie goes to the higher id. If the winner's time is already up, it ends the other's free time.
- A handset that missed both a `free` and the `gather` after it follows a late packet with that
  `free` until it hears of the `gather`.
- A guide who extends a free time is its giver too, so no guide excuses whoever they're seeking.
- A `free` after the end is a new free time, so it doesn't excuse those who are still being sought.
  Nor does an extension that a handset hears after it has shown the ending and restarted.
- A suspicion that comes in the same packet as the order is excused, unless the giver was seeking
  that member.
- Whoever the giver was seeking is cleared once any guide has held them present or signed out with a
  newer number. Being seen by a guest isn't enough. A guide who suspected them before hearing of the
  free time, or has reported them missing, goes on until their own roll has them present.
- A signed-out handset shows nobody as `away`, and keeps and passes on orders in silence. Each
  `join` during free time shows the time left.

### Head count
- A count's 20 beats are whole ones, and someone who joins meanwhile is called too. Missing a count
  makes nobody a suspect.
- A count goes on through a `free`, and the one at the end of free time replaces any under way.

### Dismissal
- A dismissed handset that wasn't dead shows its user nothing about it, and they don't have to type
  `join`. When it's back, the others see `joined`.
- A handset that first hears of a member after their dismissal lists them, but shows no line.
- Spaces around the name are dropped, so a name that begins or ends with one needs its address.
- If what's typed is one member's name and another's name and address, `dismiss` refuses it, as it
  does for namesakes at different addresses.
