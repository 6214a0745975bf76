// Rules that take many steps, proved for every run of beats and packets. Each function here plays a
// run on a real handset, and its claim says how that ends. The program doesn't call them.
import ./free_time { never_goes_back }
import ./handset { Handset, Reaction, answers_probe, beats_until_suspected }
import ./member { Member }
import ./notice { Notice }
import ./packet { Call, Message, Packet, Ticket }
import ./report { Id, Report, max_incarnation }

pub type Event = beat | packet(Packet) | time(Moment)

// Returns how many beats pass with no alert about a guest, no sign of life from them and no
// dismissal, since they were last excused.
pub fn beats_unnoticed(edit guide: Handset, lost: Id, events: [Event]) -> Int {
  require guide.me.role is :guide and guide.me.status is :present
  require guide.roll.members.get(lost) is some(guest) and is_watched(guest)

  // The alert takes at most two laps of the roll, 4 beats of probing and 60 of searching, whatever
  // else arrives meanwhile.
  claim result < 2 * guide.roll.members.size + 64

  var beats = 0
  for event in events {
    invariant guide.me.role is :guide and guide.me.status is :present
    invariant guide.roll.members.get(lost) is some(guest) and is_watched(guest)
    invariant beats + beats_until_alert(guide, lost) <= 2 * guide.roll.members.size + 64

    was_excused = guide.free_time.is_on and guide.roll.members[lost].is_excusable()
    match event {
      :beat => {
        if has_alert(guide.beat().notices, lost) { break }
        beats += 1
      }
      :packet(packet) => {
        if is_sign_of_life(packet, guide.roll.members[lost]) { break }
        if has_dismissal(packet, guide.roll.members[lost].report) { break }
        _ = guide.receive(packet)
      }
      :time(now) => { _ = guide.set_time(now) }
    }

    if was_excused { beats = 0 }
  }

  beats
}

fn is_watched(guest: Member) -> Bool {
  guest.report.status is :present | :suspected and not guest.is_alerted
}

fn has_alert(notices: [Notice], id: Id) -> Bool {
  notices.any(notice => notice is :missing(guest) and guest.id == id)
}

// Only a newer number counts, or an answer to the probe that's under way.
fn is_sign_of_life(packet: Packet, guest: Member) -> Bool {
  answers_probe(packet, guest)
    or packet.reports()
      .any(heard => heard.id == guest.report.id and heard.incarnation > guest.report.incarnation)
}

// The dismissal of an earlier number doesn't count.
fn has_dismissal(packet: Packet, guest: Report) -> Bool {
  packet.reports().any(
    heard => heard.id == guest.id
      and heard.incarnation == guest.incarnation
      and heard.status is :dismissed
  )
}

spec fn beats_until_alert(guide: Handset, id: Id) -> Int {
  if guide.roll.members.get(id) is some(guest) and guest.report.status is :suspected {
    max((if guest.excuse.was_away { 61 } else { 60 }) - guest.age, 1)
  } else {
    beats_until_suspected(guide, id) + 60
  }
}

// Plays any events, such as old packets in any order with a clock that jumps about.
pub fn play(edit handset: Handset, events: [Event]) {
  claim never_goes_back(old handset.free_time, handset.free_time)

  for event in events { _ = react(edit handset, event) }
}

fn react(edit handset: Handset, event: Event) -> Reaction {
  match event {
    :beat => handset.beat()
    :packet(packet) => handset.receive(packet)
    :time(now) => Reaction { notices: handset.set_time(now) }
  }
}

pub type Search = unfinished | alerted_after_asking | alerted_without_asking

// Plays events until the guide is alerted about a guest, or stops holding a neighbor to be present.
// It may begin at any time before the last 10 beats of the search.
pub fn search(edit guide: Handset, lost: Id, neighbor: Id, events: [Event]) -> Search {
  require guide.me.role is :guide
    and guide.me.status is :present
    and guide.roll.members.has(neighbor)
  require guide.roll.members.get(lost) is some(guest)
    and (guest.report.status is not :suspected or guest.age < 50)

  // No alert comes before this neighbor has been asked about that very suspicion.
  claim result is not :alerted_without_asking

  var asked_about: Report? = none
  for event in events {
    invariant guide.me.role is :guide
      and guide.me.status is :present
      and guide.roll.members.has(neighbor)
    invariant guide.roll.members.get(lost) is some(guest)
      and (guest.report.status is not :suspected
        or guest.age < 50 + neighbor % 10
        or asked_about == guest.report)

    reaction = react(edit guide, event)
    (guest, helper) = (guide.roll.members[lost].report, guide.roll.members[neighbor].report)
    if helper.status is not :present { break }
    if has_alert(reaction.notices, lost) {
      return if asked_about == guest { :alerted_after_asking } else { :alerted_without_asking }
    }

    if has_ask(reaction.messages, helper, about: guest) { asked_about = guest }
  }

  :unfinished
}

fn has_ask(messages: [Message], helper: Report, about: Report) -> Bool {
  messages.any(
    message => message.to == helper.address and message.body is :ask(call) and call.callee == about
  )
}

// Carries a guide's call about a suspect to a neighbor, on to the suspect, and all the way back.
pub fn try_through(
  edit guide: Handset,
  edit neighbor: Handset,
  edit guest: Handset,
  ticket: Ticket,
) {
  require neighbor.me.id != guide.me.id
  require guide.roll.members.get(guest.me.id) is some(suspect)
    and suspect.report.status is :suspected
    and suspect.report.incarnation < max_incarnation

  // The guide gets a newer number and starts the wait again, unless the neighbor knows of a
  // sign-out or a dismissal.
  claim neighbor.roll.report_on(guest.me.id)?.status is some(:signed_out | :dismissed)
    or (guide.roll.members.get(guest.me.id) is some(now)
      and now.report.incarnation > (old guide).roll.members[guest.me.id].report.incarnation
      and now.age == 0)

  call = Call { ticket, caller: guide.me, callee: guide.roll.members[guest.me.id].report }
  [ping, ..] = neighbor.receive(guide.packet(:ask(call))).messages[..] else return
  if ping.body is not :ping(_) { return }
  [ack] = guest.receive(neighbor.packet(ping.body)).messages[..] else return
  [relay] = neighbor.receive(guest.packet(ack.body)).messages[..] else return
  _ = guide.receive(neighbor.packet(relay.body))
}
