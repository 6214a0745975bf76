// Rules that take many steps, proved for every run of beats and packets. Each function here plays a
// run on a real handset, and its claim says how that ends. The program doesn't call them.
import ./handset { Handset, answers_probe, beats_until_suspected }
import ./member { Member }
import ./notice { Notice }
import ./packet { Packet }
import ./report { Id }

pub type Event = beat | packet(Packet)

// Returns how many beats pass with no alert about a guest and no sign of life from them.
pub fn beats_unnoticed(edit guide: Handset, lost: Id, events: [Event]) -> Int {
  require guide.me.role is :guide and guide.me.status is :present
  require guide.roll.members.get(lost) is some(guest) and is_watched(guest)

  // The alert takes at most two laps of the roll, 4 beats of probing and 60 of searching, whatever
  // else arrives meanwhile.
  claim result < 2 * guide.roll.members.size + 64

  var beats = 0
  for event in events {
    invariant guide.me.role is :guide and guide.me.status is :present
    invariant guide.roll.members.get(lost) is some(guest) and is_watched(guest)
    invariant beats + beats_until_alert(guide, lost) <= 2 * guide.roll.members.size + 64

    match event {
      :beat => {
        if has_alert(guide.beat().notices, lost) { break }
        beats += 1
      }
      :packet(packet) => {
        if is_sign_of_life(packet, guide.roll.members[lost]) { break }
        _ = guide.receive(packet)
      }
    }
  }

  beats
}

fn is_watched(guest: Member) -> Bool {
  guest.report.status is not :signed_out and not guest.is_missing
}

fn has_alert(notices: [Notice], id: Id) -> Bool {
  notices.any(notice => notice is :missing(guest) and guest.id == id)
}

// Only a newer number counts, or an answer to the probe that's under way.
fn is_sign_of_life(packet: Packet, guest: Member) -> Bool {
  answers_probe(packet, guest)
    or packet.reports()
      .any(heard => heard.id == guest.report.id and heard.incarnation > guest.report.incarnation)
}

spec fn beats_until_alert(guide: Handset, id: Id) -> Int {
  if guide.roll.members.get(id) is some(guest) and guest.report.status is :suspected {
    max(60 - guest.age, 1)
  } else {
    beats_until_suspected(guide, id) + 60
  }
}
