# Notes

## Open questions
- **What does "reaches in time" mean when the neighbor's word is lost?** The guide can only act on
  what arrives. We take it to mean that the guest's answer gets back to the guide within 30 seconds
  of the guide learning of the suspicion. A guide who can hear nobody is alerted about everybody.
- **What if a guest signs out where nobody can hear?** That looks the same as getting lost, so the
  guest is reported missing. The handset keeps trying, and says when the guide has heard.
- **Is switching a handset off the same as signing out?** We say no, since a flat battery shuts a
  handset down too. Only the guest's own command signs them out.

## Rules that must always hold
1. If I answer the guide, or a neighbor who tries me for the guide, I don't set off an alert.
2. Once I'm suspected, only a newer incarnation number clears me. No late or repeated packet does.
3. Once I've signed out, I'm not reported missing.
4. If I'm lost, the guide is told, even if the guide's handset restarts meanwhile.
5. Only my handset raises my number, and it never goes back, even after a restart.
6. Nobody outside the tour can speak for me.
