# Notes

## Rules that must always hold
1. If I answer the guide, or a neighbor who tries me for the guide, I don't set off an alert.
2. Once I'm suspected, only a newer incarnation number clears me. No late or repeated packet does.
   A guide's dismissal ends the search, but never makes me look present.
3. Once I've signed out or been dismissed, I'm not reported missing.
4. If I'm lost, the guide is told, even if the guide's handset restarts meanwhile, unless a guide
   has dismissed me.
5. Only my handset raises my number, and it never goes back, even after a restart.
6. Nobody outside the tour can speak for me.
7. Guide or guest, my handset only says "you are signed out" once a guide has confirmed it, unless
   I'm a guide and know of no other who is still on the tour.
8. Once I've been told that someone is missing, they stay missing on my roll until I'm told that
   they're found or signed out, even if my handset restarts on a working disk.
9. Free time only puts an alert off. While I'm excused I set off none, and if I don't come back the
   guide is told as in rule 4, whatever restarts.
10. No late or repeated packet stretches a free time past the end that a guide gave, or brings back
    one that has ended or been replaced on my handset.
11. I'm only counted as here if I answered after that count began.
12. Only a guide on the tour can dismiss anyone, and only those whom they named.
13. A dismissal that I've been shown outlasts a restart of my handset, on a working disk.
14. A paused screen only puts my alerts off, and never loses one.
15. Free time never hides someone whom its giver was already seeking, and an unbroken one keeps
    everyone else excused.
16. Once I'm told that another guide has confirmed my sign-out, they're watching everyone whom I was
    watching.

## Other rules
- A neighbor reaches a guest "in time" if the answer gets back to the guide within 30 seconds of the
  guide learning of the suspicion. A guide who can hear nobody is alerted about everybody who
  isn't excused.
- Past about 25 handsets in a line, news can take longer than that, and the far end sets off false
  alerts.
- Someone who signs out where nobody can hear is reported missing. Their handset keeps trying, and
  says when a guide has heard.
- A late packet with a newer number clears a suspicion, once. The guide may see `found`, and then
  gets a new alert.
- With several guides, one's confirmation is enough to switch off. The others learn of the sign-out
  from the group, and one who can reach nobody who knows gets an alert.
- A confirmation only comes straight from a guide, or through one neighbor. Anyone further off is
  kept waiting until they're nearer, even if the guide has heard of their joining or signing out.
- A sign-out that the guest's own disk lost is only logged. If they switch on again near the tour
  they're back on it, and are reported missing when they go.
- Two handsets with copies of one data folder are one member, and both are confirmed.
- Switching a handset off isn't signing out, since a flat battery does that too. Only `leave` is.
- A tour has room for 250 handsets, counting those that have signed out or been dismissed. Each
  handset says when its roll is full, and a guest who doesn't fit on the guide's is never confirmed.
- A handset is known by a random id in its data folder, so two guests may share a name. One that
  loses its folder joins as someone new, and its old self is reported missing unless dismissed.
- A guide who loses their folder gets the roll back from the guests who ping their address. If they
  had signed out, the guests don't, so they need `--join`.
- A guide and a guest who have each come back without the other hearing find each other by chance.
  That takes about one beat for each member who has signed out.
- A restart doesn't undo a sign-out. Only `join` does.
- The guide is alerted once for each disappearance. After a restart, the guide's handset searches
  for the full 30 seconds and alerts once more.
- A handset that dies just as it shows a missing guest's `found` or `signed out` shows it when it
  starts again, so that line may come twice. One that dies just before an alert may start with the
  guest `missing`.
- Whoever is missing stays so on a handset that signs out, or starts again without `--guide`.
- A suspicion with a newer number starts the 30 seconds again, but doesn't take back an alert.
- Time that the guide's handset spends asleep or signed out doesn't count against a guest.
- A guide who signs out gets no alerts, and confirms nobody's joining or signing out.
- A guide's sign-out is only confirmed once the other guide has saved what she knew at `leave`, or
  newer news: every member, suspicion, sign-out and dismissal, and whom a giver of free time was
  seeking. After a restart it's what she knew then. Within one neighbor of him, with working disks
  and no loss, that takes at most 60 beats.
- She's kept waiting for as long as he can't take one of her members. That's if his roll is full, or
  if he has them signed out with the very number that she has them on the tour with.
- A guide's wait to be signed out ends once. If another guide comes back after that, it doesn't
  begin again until a restart, though that guide's confirmation is shown.
- A tour may have several guides. Each gets its own alerts, including about the other guides. Guests
  get no alerts, even about the guide.
- A slow, full or failing disk doesn't stop a running handset, whether it's the writes or the syncs
  that are slow. It waits at most a second for a save, logs a failure and tries again after 10
  seconds. A restart meanwhile loses what wasn't saved, so the handset may give a number twice,
  until it hears what the others remember.
- A working disk is one that saves within that second. Alerts wait for it, so a sluggish one puts
  off later alerts too. After a save that failed or took longer, alerts don't wait for their own.
- A guide confirms a join or a sign-out only once it's on their disk. While that disk is failing
  they still see it and get alerts, but the guest is kept waiting.
- A handset keeps running when its standard input ends, and when its output is closed.
- Lines wait for a paused screen, however many there are. But a `roll` that's typed while 1,000 are
  waiting lists nobody, and says that it was cut short.
- A handset that's stopped while its screen is paused loses the lines that were waiting. When it
  starts again it repeats the alerts that still stand, and shows each `found` or `signed out` that
  it owed for someone who was missing.
- Anyone who has the tour's key is trusted, and could speak for any member.

### Free time
- Of two orders, the one that was given later by the clock wins, whether it's `free` or `gather`. A
  tie goes to the higher id. If the winner's time is already up, it ends the other's free time.
- A handset that missed both a `free` and the `gather` after it follows a late packet with that
  `free` until it hears of the `gather`, and never past the end that was given.
- A guide excuses all but those whom its giver was seeking, and those whom they themselves held as
  suspected or missing before they heard of it. Any other suspicion that comes in the same packet is
  excused, and so is anyone else first heard of later.
- A guide who extends a free time is its giver too, so whoever they're seeking then is no longer
  excused by any guide.
- A guide who had someone `away` searches for 60 beats from hearing that the giver was seeking them.
- Whoever the giver was seeking is cleared once any guide has held them present or signed out with a
  newer number. Being seen by a guest isn't enough. A guide who suspected them before hearing of the
  free time, or has reported them missing, goes on until their own roll has them present.
- A suspicion with a newer number doesn't clear anyone, so it doesn't excuse them either.
- A guide who only hears of an extension after the first end excuses again whoever was excused then,
  however many extensions they missed. That leaves out anyone who has been reported missing, and
  every suspect if the handset has restarted since it showed the ending.
- A `free` after the end is a new free time, so it doesn't excuse those who are still being sought.
- The 60 beats of search after free time are whole ones, so the alert comes on the 61st.
- Only a guide on the tour sees `away`. Everyone else's `roll` still says `suspected`.
- A signed-out handset keeps and passes on orders in silence. Each `join` during free time shows the
  time left.
- A handset that dies just as it shows the ending shows it again when it starts.

### Head count
- Only an answer to the count's own call makes someone here. Missing it makes nobody a suspect.
- The 20 beats are whole ones. Someone who joins meanwhile is called too.
- `free` doesn't drop a count, and the count at the end of free time replaces one under way.

### Dismissal
- A dismissal is of the number that the guide holds. Only a newer number undoes it, and a dismissed
  handset gives one when it restarts or hears of the dismissal. It shows its user nothing about it.
- So a dismissed handset that wasn't dead comes back by itself once it's in range, and the others
  see `joined`. Its user doesn't have to type `join`.
- A newer number that a handset gave just before it died can't be told from a return. If the guide
  only hears it after the dismissal, they see `joined`, are alerted again and have to dismiss again.
- Whoever hears of a dismissal takes it, even if they hold that member to be present.
- A handset that first hears of a member after their dismissal lists them, but shows no line.
- Spaces around the name are dropped, so a name that begins or ends with one needs its address.
- If what's typed is one member's name and another's name and address, those are matches that
  differ.
