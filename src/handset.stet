// The protocol, as one handset follows it. Nothing here waits or reads a clock, so tests can run a
// whole tour in memory. Time passes in beats, and the station calls `beat` for each. Only free time
// goes by the clock, which the station reads for it.
part handset_count, handset_dismissal, handset_free_time, handset_handover, handset_terms

import addr
import random
import ./free_time {
  FreeTime, Length, Order, SavedFreeTime, has_heard, is_unbroken, never_goes_back,
}
import ./handover { Handover, Way, has_vouched, vouches_for }
import ./head_count { HeadCount }
import ./lookout { sought_number }
import ./member {
  Member, Probe, holds_lookout, is_looked_out_for, only_excuse_and_age_differ, only_probe_differs,
}
import ./notice { Notice, is_named }
import ./packet { Answer, Body, Call, Entry, Message, Packet, Ticket, max_news }
import ./report { Id, Report, Status, is_out, max_incarnation }
import ./roll {
  Roll, can_help, dismisses_nobody, hastens_no_alert, keeps_confirmations, keeps_may_be_lost,
  keeps_missing, keeps_probes, keeps_suspects_lookouts, keeps_waits, max_others, may_end_search,
  moves_forward,
}

// While a member is sought, each neighbor tries them once in this many beats.
const sweep_beats = 10

pub type Handset {
  pub readonly me: Report,
  pub readonly roll: Roll,

  // Whether the user is a guide who has been told to wait for another to confirm their sign-out.
  pub readonly is_handing_over: Bool = false,
  pub readonly handover: Handover = Handover.new([]),  // It's empty but for a signed-out guide.
  pub readonly free_time: FreeTime,
  pub readonly count: HeadCount? = none,
  turns: List<Id> = [],  // who is still to be pinged in this lap of the roll
  rng: random.Rng,
}
  // Whatever happens, nobody drops off the roll, and only a newer number clears a suspicion or
  // undoes a sign-out or a dismissal.
  claim every method { moves_forward(old @roll, @roll) }

  // The handset's own report never changes without a higher number, and is never a suspicion or a
  // dismissal.
  claim every method { @me == old @me or @me.incarnation > old @me.incarnation }
  claim @me.status is :present | :signed_out
  claim not @roll.members.has(@me.id) and @turns.size <= @roll.members.size
  claim if @is_handing_over { @me.role is :guide and @me.status is :signed_out }

  // Only the user's own commands sign them out or bring them back.
  claim every method { @me.id == old @me.id and @me.role == old @me.role }
  claim every method except [sign_out, rejoin, announce] { @me.status == old @me.status }

  // Only a command or a packet ends a guide's wait.
  claim every method except [sign_out, rejoin, announce, receive, end_handover] {
    @is_handing_over == old @is_handing_over
  }

  // What she has to hand over is settled at `leave`, and only a packet counts any of it as saved.
  claim every method except [sign_out, rejoin, announce, begin_handover] {
    @handover.entries == old @handover.entries
  }

  claim every method except [sign_out, rejoin, announce, begin_handover, receive, add_to_handover] {
    identical(@handover, old @handover)
  }

  // Someone who is marked missing stays so until a newer number or a dismissal comes.
  claim every method { keeps_missing(old @roll, @roll) }

  // Only the command dismisses anyone, or a packet that brings the news.
  claim every method except [dismiss, receive, take_news, learn] {
    dismisses_nobody(old @roll, @roll)
  }

  // Nothing but a beat brings an alert closer, or counts one as given.
  claim every method except [beat] { hastens_no_alert(old @roll, @roll) }

  // Nothing stretches a free time or brings it back but a later order.
  claim every method { never_goes_back(old @free_time, @free_time) }
  claim every method { leaves_out_earlier_suspects(old self, self) }

  // Only a guide on the tour has a count, and only a packet adds to it.
  claim @count is none or (@me.role is :guide and @me.status is :present)
  claim every method except [receive, add_to_count] { holds_only_answers(old @count, none, @count) }

// What a handset has to say, to its user and to the other handsets.
pub data Reaction { notices: List<Notice> = [], messages: List<Message> = [] }

// `known` is what the handset knew of the others when it last ran, and `missing` is whom its user
// was searching for.
pub fn Handset.new(
  me: Report,
  known: [Report],
  seed: u64,
  missing: Set<Id> = Set(),
  kept: SavedFreeTime = SavedFreeTime {},
) -> Handset {
  require me.status is :present | :signed_out
  claim every id, member in result.roll.members {
    member.age == 0
      and not member.is_alerted
      and not member.knows_my_status
      and member.is_missing == (missing.has(id) and member.report.status is :suspected)
  }

  // The roll has just what it was given, so it has every suspicion and sign-out.
  claim if fits_on_roll(known, me.id) {
    result.me == me and every report in known { result.roll.report_on(report.id) == report }
  }

  claim every _, member in result.roll.members { known.has(member.report) }
  claim result.is_handing_over == has_to_hand_over(result) and begins_handover(result)

  // A restart keeps the end of free time, and who is excused.
  claim result.free_time.order == kept.order and result.free_time.is_on == kept.is_on
  claim result.free_time.has_run == kept.is_on
  claim every id, member in result.roll.members {
    member.excuse.may_be_lost == (kept.may_be_lost.has(id) and member.report.status is :suspected)
  }

  claim every saved in kept.lookouts {
    if result.roll.members.get(saved.id) is some(member) { holds_lookout(member, saved) }
  }

  var handset = Handset {
    me,
    roll: Roll.new(),
    free_time: FreeTime.new(kept),
    rng: random.new(seed),
  }

  _ = handset.learn(known)
  prove every _, member in handset.roll.members { not member.is_alerted }
  prove if fits_on_roll(known, me.id) {
    every report in known { handset.roll.report_on(report.id) == report }
  }

  handset.roll.recall_alerts(missing)
  handset.roll.recall_may_be_lost(kept.may_be_lost)
  handset.roll.hear_lookouts(kept.lookouts, is_free_time: false)
  prove if fits_on_roll(known, me.id) {
    every report in known { handset.roll.report_on(report.id) == report }
  }

  // A folder from before lookouts has none, even if its user was seeking someone at their `free`.
  if kept.is_on and kept.order?.giver.id == me.id and kept.lookouts.is_empty() {
    handset.roll.post_lookouts()
  }

  handset.begin_handover()
  handset.is_handing_over = handset.own_status() is :handing_over
  handset
}

// Returns a notice for each of `missing` who is back or has signed out. A handset that stopped just
// after it saved such news may not have shown it.
pub fn Handset.returns_among(self, missing: Set<Id>) -> List<Notice> {
  claim every id, member in @roll.members {
    if missing.has(id) and member.report.status is not :suspected {
      result.has(:found(member.report)) or result.has(:signed_out(member.report))
    }
  }

  claim every notice in result {
    notice is :found(guest) | :signed_out(guest)
      and missing.has(guest.id)
      and @roll.report_on(guest.id) == guest
      and if notice is :found(_) { guest.status is :present } else { is_out(guest) }
  }

  @roll
    .reports_where(
      member => missing.has(member.report.id) and member.report.status is not :suspected
    )
    .map(guest => if guest.is_on_tour() { Notice.found(guest) } else { Notice.signed_out(guest) })
}

// Returns this handset's report and all the others', which is what it has to save.
pub fn Handset.reports(self) -> List<Report> {
  claim result.size >= 1 and result[0] == @me and fits_on_roll(result[1..], @me.id)
  claim every _, member in @roll.members { result[1..].has(member.report) }
  claim every report in result { report == @me or @roll.report_on(report.id) == report }

  [@me] + @roll.reports()
}

// A handset says hello on each beat until a guide has it on the roll.
pub fn Handset.is_joining(self) -> Bool {
  not @roll.members.any((_, member) => member.report.role is :guide and member.knows_my_status)
}

// Returns this beat's hellos. No turn is taken between two handsets if either is held as signed
// out, and that may be out of date on both sides. So a guide, and anyone who is waiting for one,
// greets one of the members that their turns leave out.
pub fn Handset.hellos(edit self, contacts: [addr.Endpoint]) -> List<Message> {
  claim every message in result { message.body is :hello }
  claim @me == old @me and @turns == old @turns and identical(@roll, old @roll)

  var addresses: List<addr.Endpoint> = if @is_joining() { copy contacts } else { [] }
  if @is_joining() or @me.is_leading() {
    left_out = @roll.reports_where(member => not (@me.is_on_tour() and member.report.is_on_tour()))
    if @rng.choice(left_out) is some(other) { addresses.push_unique(other.address) }
  }

  addresses.map(to => Message { to, body: :hello })
}

pub fn Handset.packet(edit self, body: Body) -> Packet {
  // The news is all from the roll, and sending it changes nothing that the handset believes.
  claim result.sender == @me and result.body == body and result.order == @free_time.order
  claim every report in result.news { @roll.report_on(report.id) == report }
  claim @me == old @me and @turns == old @turns and identical(@roll, old @roll)

  news = @roll.news(edit @rng)
  lookouts = @rng.sample(@roll.lookouts(), max_news)
  Packet { sender: @me, body, news, order: @free_time.order, lookouts }
}

// ## Signing out, and coming back

pub fn Handset.sign_out(edit self) -> Notice {
  claim if old @me.incarnation < max_incarnation { @me.status is :signed_out }

  // An earlier confirmation doesn't count for this sign-out, and the command itself confirms
  // nothing.
  claim @me == old @me or every _, member in @roll.members { not member.knows_my_status }
  claim result is :signing_out | :handing_over | :alerts_off | :no_change | :out_of_numbers
  claim if @me == old @me {
    result is :no_change | :out_of_numbers and @is_handing_over == old @is_handing_over
  } else {
    (result is :alerts_off) == is_last_guide_out(self)
      and (result is :handing_over) == has_to_hand_over(self)
      and @is_handing_over == has_to_hand_over(self)
      and begins_handover(self)
  }

  @announce(:signed_out)
}

pub fn Handset.rejoin(edit self) -> Notice {
  claim if old @me.incarnation < max_incarnation { @me.status is :present }
  claim @me == old @me or every _, member in @roll.members { not member.knows_my_status }
  claim result is :joining | :alerts_on | :no_change | :out_of_numbers

  @announce(:present)
}

// The new number puts the announcement ahead of any suspicion that's going round.
fn Handset.announce(edit self, status: Status) -> Notice {
  require status is :present | :signed_out

  if @me.status == status { return :no_change }
  @me = Report { ..@me, status }.raised_above(@me.incarnation) else return :out_of_numbers
  @is_handing_over = false
  @count = none
  @roll.start_over()
  @begin_handover()
  notice = @own_status()
  @is_handing_over = notice is :handing_over
  notice
}

pub fn Handset.own_status(self) -> Notice {
  claim result is not :sign_out_confirmed(_)
  claim (result is :alerts_off) == is_last_guide_out(self)
  claim (result is :handing_over) == has_to_hand_over(self)

  match @me.role {
    :guide if @me.is_on_tour() => :alerts_on
    :guide => if @roll.has_guide_on_tour() { :handing_over } else { :alerts_off }
    :guest => if @me.is_on_tour() { :joining } else { :signing_out }
  }
}

// ## When a packet arrives

pub fn Handset.receive(edit self, packet: Packet) -> Reaction {
  claim every notice in result.notices { notice is not :missing(_) }

  // A lone guide's count of nobody is over before the packet's news puts anyone on the roll.
  claim holds_only_answers(old @count, packet, @count)
  claim names_the_rest(result.notices, old @count, packet, @roll)
    or result.notices.has(:counted(0, 0))

  claim has_heard(packet.order, old @free_time, @free_time)
  claim tells_of_ending(result.notices, old @free_time, self)

  // The handset makes up nothing about anyone else.
  claim every id, now in @roll.members {
    (old @roll).report_on(id) == now.report or packet.reports().has(now.report)
  }

  // Any newer number is taken, and starts the wait for an alert again. A packet that changes
  // nothing about a member doesn't put their alert off, unless it ends their excuse.
  claim restarts_due_waits(old self, self)
  claim every heard in packet.reports() {
    if heard.id != @me.id and (old @roll).members.has(heard.id) {
      @roll.members[heard.id].report.incarnation >= heard.incarnation
    }
  }

  // So is a suspicion of the number that's held, and so is a newcomer, unless the roll is full.
  claim every heard in packet.reports() { has_taken_in(self, heard) }
  claim if packet.body is :relay(answer) { has_taken_in(self, answer.call.callee) }

  // So is each lookout for someone on the roll.
  claim every heard in packet.all_lookouts() {
    if @roll.members.get(heard.id) is some(member) { holds_lookout(member, heard) }
  }

  // A probe is only called off by its own answer, or by a change in the member's report.
  claim @turns == old @turns and @roll.members.size >= (old @roll).members.size
  claim every id, was in (old @roll).members {
    spec now = @roll.members[id]
    now.probe == was.probe or now.report != was.report or answers_probe(packet, was)
  }

  // Nobody is shown as back without a newer number, and no alert is taken back in silence.
  claim every notice in result.notices { is_true_of_others(notice, old @roll, packet.reports()) }
  claim tells_of_returns(result.notices, old @roll, @roll)

  // A suspect who is pinged answers with a number that clears the suspicion.
  claim if packet.body is :ping(call)
      and call.callee.id == @me.id
      and call.callee.status is :suspected
      and call.callee.incarnation < max_incarnation {
    result.messages.size == 1
      and result.messages[0].to == packet.sender.address
      and result.messages[0].body is :ack(answer)
      and answer.call.caller.id == call.caller.id
      and answer.call.callee == @me
      and @me.incarnation > call.callee.incarnation
  }

  // A neighbor passes on a call, unless it knows of a sign-out, and passes back the answer.
  claim if packet.body is :ask(call)
      and @roll.report_on(call.callee.id) is some(callee)
      and not is_out(callee) {
    result.messages.first() == Message { to: callee.address, body: :ping(call) }
      and result.messages.size == if callee.incarnation > call.callee.incarnation { 2 } else { 1 }
  }

  claim if packet.body is :ask(call)
      and not @roll.members.has(call.callee.id)
      and not is_out(call.callee) {
    result.messages == [Message { to: call.callee.address, body: :ping(call) }]
  }

  claim if packet.body is :ack(answer) and answer.call.caller.id != @me.id {
    result.messages == [Message { to: answer.call.caller.address, body: :relay(answer) }]
  }

  // A sign-out or a join is only confirmed by a guide's word that they hold that very report,
  // number and all. So no confirmation of an earlier one will do. A guide's sign-out also needs
  // their word for each of her entries.
  claim is_only_vouched_by(packet, old @handover, @handover)
  claim every notice in result.notices {
    match notice {
      :sign_out_confirmed(guide) => @me.status is :signed_out
        and is_receipt(packet, self, guide)
        and has_handed_over(@handover, guide.id)
      :join_confirmed(guide) => @me.status is :present and is_receipt(packet, self, guide)
      :alerts_off => is_last_guide_out(self)
      else => true
    }
  }

  // A handset only gives that word for what's on its roll, and a neighbor doesn't alter it. No
  // reply makes up a report.
  claim every message in result.messages {
    match message.body {
      :ack(answer) => answer.call.callee == @me
        and (@roll.report_on(answer.call.caller.id) == answer.call.caller
          or (not answer.is_caller_known
            and packet.body is :ping(call)
            and call.caller == answer.call.caller))
        and (packet.body is :ping(call) and call.entries == answer.call.entries)
        and (not answer.is_caller_known
          or every entry in answer.call.entries { @roll.covers(entry) })
      :relay(answer) => packet.body == :ack(answer)
      :ping(call) => packet.body == :ask(call)
      :tell(report) => report == @me
        or @roll.report_on(report.id) == report
        or (packet.body is :ask(call) and call.callee == report)
      :hello | :ask(_) => false
    }
  }

  // A guide's first word of a sign-out is always shown, once they've saved what was handed over.
  claim if packet.body is :ack(answer) | :relay(answer)
      and @me.status is :signed_out
      and is_receipt(packet, self, answer.call.callee)
      and has_handed_over(@handover, answer.call.callee.id)
      and (old @roll).members.get(answer.call.callee.id) is some(guide)
      and not guide.knows_my_status {
    result.notices.has(:sign_out_confirmed(answer.call.callee))
  }

  // Nothing else stops the handset from trying that guide.
  claim is_only_confirmed_by(packet, old @roll, self)

  // A guide's wait lasts until they're told that it's over, which is as soon as no other guide is
  // left. They aren't told that twice.
  claim @is_handing_over == (old @is_handing_over and not says_signed_out(result.notices))
  claim if @is_handing_over { not is_last_guide_out(self) }
  claim if result.notices.has(:alerts_off) { old @is_handing_over }

  // A neighbor who has a newer number than the one that it's asked about gives it to the caller.
  claim if packet.body is :ask(call)
      and @roll.report_on(call.callee.id) is some(callee)
      and callee.incarnation > call.callee.incarnation {
    result.messages.has(Message { to: call.caller.address, body: :tell(callee) })
  }

  // A neighbor who knows of a sign-out says so to whoever is looking for that guest.
  claim if packet.body is :ask(call)
      and @roll.report_on(call.callee.id) is some(callee)
      and is_out(callee) {
    result.messages == [Message { to: call.caller.address, body: :tell(callee) }]
  }

  // This comes first, so that a packet which begins a count is never an answer to it.
  @add_to_count(packet)
  @add_to_handover(packet)

  // This comes before the replies, so that one to a suspicion already has the number that clears
  // it.
  var notices = @take_news(packet)
  if packet.body is :ack(answer) | :relay(answer) and answer.call.caller.id == @me.id {
    if @take_answer(answer) is some(confirmation) { notices.push(confirmation) }
  }

  prove is_only_confirmed_by(packet, old @roll, self) and keeps_missing(old @roll, @roll)
  if @is_handing_over { @end_handover(edit notices) }
  notices.append(@finish_count())
  Reaction { notices, messages: @replies_to(packet) }
}

fn Handset.take_news(edit self, packet: Packet) -> List<Notice> {
  claim has_heard(packet.order, old @free_time, @free_time)
  claim tells_of_ending(result, old @free_time, self) and restarts_due_waits(old self, self)
  claim keeps_confirmations(old @roll, @roll) and keeps_probes(old @roll, @roll)
  claim @turns == old @turns and @roll.members.size >= (old @roll).members.size
  claim every id, now in @roll.members {
    (old @roll).report_on(id) == now.report or packet.reports().has(now.report)
  }

  claim every heard in packet.reports() { has_taken_in(self, heard) }
  claim every heard in packet.all_lookouts() {
    if @roll.members.get(heard.id) is some(member) { holds_lookout(member, heard) }
  }

  claim tells_of_returns(result, old @roll, @roll)
  claim every notice in result { is_true_of_others(notice, old @roll, packet.reports()) }
  claim every notice in result {
    notice is not :missing(_) | :sign_out_confirmed(_) | :join_confirmed(_) | :alerts_off
      and if notice is :counted(here, total) { here == 0 and total == 0 }
  }

  // The order comes before the news, since a suspicion that arrives with it may be its doing.
  was_free_time = @free_time.is_on
  var notices: List<Notice> = if packet.order is some(order) { @follow(order) } else { [] }
  prove keeps_confirmations(old @roll, @roll) and keeps_beliefs(old self, self)
  prove leaves_out_earlier_suspects(old self, self) and restarts_due_waits(old self, self)
  notices.append(@learn(packet.reports()))
  prove restarts_due_waits(old self, self)
  prove leaves_out_earlier_suspects(old self, self)
  prove every id, before in (old @roll).members {
    if was_free_time
        and before.report.status is :suspected
        and @roll.members[id].report == before.report {
      @roll.members[id].is_excusable() == before.is_excusable()
    }
  }

  @roll.hear_lookouts(packet.all_lookouts(), is_free_time: was_free_time and @free_time.is_on)
  prove restarts_due_waits(old self, self)
  prove leaves_out_earlier_suspects(old self, self)
  @roll.note_packet_from(packet.sender.id)
  notices
}

// Ends a guide's wait if a packet's notices confirm the sign-out, or if nobody is left who could.
fn Handset.end_handover(edit self, edit notices: List<Notice>) {
  if notices.any(notice => notice is :sign_out_confirmed(_)) {
    @is_handing_over = false
  } else if not @roll.has_guide_on_tour() {
    @is_handing_over = false
    notices.push(:alerts_off)
  }
}

fn Handset.learn(edit self, reports: [Report]) -> List<Notice> {
  claim @me.id == old @me.id and keeps_waits(old @roll, @roll)
  claim every heard in reports { has_taken_in(self, heard) }
  claim keeps_may_be_lost(old @roll, @roll) and keeps_suspects_lookouts(old @roll, @roll)
  claim keeps_confirmations(old @roll, @roll) and are_about_others(result)
  claim every notice in result { is_true_of_others(notice, old @roll, reports) }
  claim tells_of_returns(result, old @roll, @roll)
  claim every id, now in @roll.members {
    (old @roll).report_on(id) == now.report or reports.has(now.report)
  }

  claim if (old @roll).members.size + reports.size <= max_others {
    every heard in reports { heard.id == @me.id or @roll.members.has(heard.id) }
  }

  claim @turns == old @turns and keeps_probes(old @roll, @roll)
  claim @roll.members.size >= (old @roll).members.size
  claim @me == old @me or any heard in reports { heard.id == @me.id }

  var notices = List<Notice>()
  for at, report in reports {
    invariant @me.id == old @me.id
      and keeps_waits(old @roll, @roll)
      and moves_forward(old @roll, @roll)
    invariant every heard in reports[..at] { has_taken_in(self, heard) }
    invariant keeps_confirmations(old @roll, @roll) and are_about_others(notices)
    invariant keeps_missing(old @roll, @roll) and hastens_no_alert(old @roll, @roll)
    invariant every notice in notices { is_true_of_others(notice, old @roll, reports) }
    invariant keeps_probes(old @roll, @roll) and keeps_may_be_lost(old @roll, @roll)
    invariant tells_of_returns(notices, old @roll, @roll)
    invariant keeps_suspects_lookouts(old @roll, @roll)
    invariant @roll.members.size <= (old @roll).members.size + at
    invariant if (old @roll).members.size + reports.size <= max_others {
      every heard in reports[..at] { heard.id == @me.id or @roll.members.has(heard.id) }
    }

    if report.id == @me.id {
      @me = @me.correcting(report)
    } else {
      @roll.hear(report, edit notices)
      if @me.role is :guide { @roll.note_if_cleared(report.id) }
    }
  }

  notices
}

// Returns a confirmation, if the answer is a guide's first word of this handset's own status since
// they saved all that it had to hand over.
fn Handset.take_answer(edit self, answer: Answer) -> Notice? {
  claim if answer.is_caller_known
      and answer.call.caller == @me
      and answer.call.callee.is_leading()
      and has_handed_over(@handover, answer.call.callee.id)
      and @me.status is :signed_out
      and (old @roll).members.get(answer.call.callee.id) is some(guide)
      and guide.report.is_leading()
      and not guide.knows_my_status {
    result == :sign_out_confirmed(answer.call.callee)
  }

  claim result is none or has_handed_over(@handover, answer.call.callee.id)
  claim every id, was in (old @roll).members {
    @roll.members[id].probe == was.probe
      or (id == answer.call.callee.id and was.probe?.ticket == answer.call.ticket)
  }

  Call { ticket, caller, callee, .. } = answer.call
  @roll.take_answer(callee.id, ticket)
  is_held_by_guide = callee.is_leading()
    and answer.is_caller_known
    and caller == @me
    and @handover.owed_to(callee.id).is_empty()
  if not (is_held_by_guide and @roll.confirm_my_status(callee.id)) { return none }
  if @me.is_on_tour() { :join_confirmed(callee) } else { :sign_out_confirmed(callee) }
}

// A neighbor keeps no record of a call that it passes on, since the call names both of its ends.
fn Handset.replies_to(self, packet: Packet) -> List<Message> {
  sender = packet.sender.address
  match packet.body {
    :hello =>
      @greeting_for(packet.sender.id).map(report => Message { to: sender, body: :tell(report) })
    :ask(call) => @help_with(call)

    // A ping for someone else may be for the last handset that had this address.
    :ping(call) if call.callee.id == @me.id => [Message { to: sender, body: :ack(@answer(call)) }]
    :ack(answer) if answer.call.caller.id != @me.id => [
      Message { to: answer.call.caller.address, body: :relay(answer) },
    ]
    :ping(_) | :ack(_) | :relay(_) | :tell(_) => []
  }
}

// The callee may have signed out, moved to a new address or answered someone else since the caller
// last heard of them.
fn Handset.help_with(self, call: Call) -> List<Message> {
  latest = @roll.report_on(call.callee.id) else call.callee
  ping = Message { to: latest.address, body: :ping(call) }
  tell = Message { to: call.caller.address, body: :tell(latest) }
  if not latest.is_on_tour() { return [tell] }
  if latest.incarnation > call.callee.incarnation { [ping, tell] } else { [ping] }
}

// A hello is answered with the guides, and with any dismissal of its sender. Two guides who have
// dismissed each other exchange nothing else.
fn Handset.greeting_for(self, sender: Id) -> List<Report> {
  @reports()
    .filter(report => report.is_leading() or (report.id == sender and report.status is :dismissed))
}

// The caller is told what's believed of them, in case they're suspected and don't know it.
fn Handset.answer(self, call: Call) -> Answer {
  known = @roll.report_on(call.caller.id)
  Answer {
    call: Call { ..call, caller: known else call.caller, callee: @me },
    is_caller_known: known is not none and call.entries.all(entry => @roll.covers(entry)),
  }
}

// ## On each beat

pub fn Handset.beat(edit self) -> Reaction {
  // An alert is only about someone whose suspicion has stood for 60 beats, and so never about
  // someone who is present or has signed out.
  claim every notice in result.notices {
    notice is :counted(_, _) | :not_here(_)
      or (notice is :missing(guest)
        and (old @roll).members.get(guest.id) is some(was)
        and is_overdue(was, old self))
  }

  claim names_the_rest(result.notices, old @count, none, @roll)

  // A guide is alerted about everyone who is overdue, and nobody is marked missing in silence.
  claim every id, was in (old @roll).members {
    spec is_due = @me.role is :guide and @me.status is :present and is_overdue(was, old self)
    if is_due { result.notices.has(:missing(was.report)) }
      and @roll.members[id].is_missing == (was.is_missing or is_due)
      and @roll.members[id].is_alerted == (was.is_alerted or is_due)
  }

  // Each beat brings everyone who is held to be present closer to being suspected.
  claim @me == old @me and @roll.members.size == (old @roll).members.size
  claim every id, was in (old @roll).members {
    if @me.status is :present
        and was.report.status is :present
        and @roll.members[id].report.status is :present {
      beats_until_suspected(self, id) < beats_until_suspected(old self, id)
    }
  }

  // Each probe pings, and a guide's search reaches every present neighbor in any 10 beats. A
  // guest's search reaches one, so that a suspicion gets beyond the guide's range.
  claim makes_due_calls(self, result.messages)

  // A handset keeps trying each guide who hasn't confirmed its joining or signing out.
  claim keeps_confirmations(old @roll, @roll)
  claim every _, member in @roll.members {
    if member.report.role is :guide and not is_out(member.report) and not member.knows_my_status {
      member.probe is not none
    }
  }

  // A beat only makes calls, which say what's on the roll, and never answers one.
  claim every message in result.messages { is_own_call(message, self) }

  // A beat raises nobody's number, dismisses nobody, and adds just one beat to each wait.
  claim every id, was in (old @roll).members {
    spec now = @roll.members[id]
    now.report.incarnation == was.report.incarnation
      and (now.report == was.report or now.report.status is :suspected)
      and now.age == if now.report == was.report { was.age + 1 } else { 0 }
      and now.excuse.was_away == was.excuse.was_away
  }

  @roll.beat()
  alerts: List<Notice> = if @me.is_leading() { @roll.raise_alerts(@free_time.is_on) } else { [] }
  @start_probes()
  ticket = @rng.next()
  if edit @count is some(count) { count.beat() }
  notices = alerts + @finish_count()
  Reaction { notices, messages: @calls(ticket) + @count_messages() + @handover_messages(ticket) }
}

fn Handset.calls(self, search_ticket: Ticket) -> List<Message> {
  claim makes_due_calls(self, result)
  claim every message in result { is_own_call(message, self) }

  var messages = List<Message>()
  for _, member in @roll.members {
    invariant every id, done in @roll.members {
      _rest.has(id) or makes_calls_due_to(done, self, messages)
    }

    if member.probe is some(probe) { messages.append(@probe_messages(member.report, probe)) }
    if member.is_sought() and @me.is_on_tour() {
      messages.append(@search_messages(member, search_ticket))
    }
  }

  messages
}

// A handset that has signed out takes no turns, but keeps trying the guide until the guide knows.
fn Handset.start_probes(edit self) {
  claim @me == old @me and only_starts_probes(old @roll, @roll)
  claim every _, member in @roll.members {
    if member.report.is_leading() and not member.knows_my_status { member.probe is not none }
  }

  claim every id, was in (old @roll).members {
    if @me.status is :present and was.report.status is :present and was.probe is none {
      beats_until_suspected(self, id) < beats_until_suspected(old self, id)
    }
  }

  if @me.is_on_tour() and @next_turn() is some(id) { @roll.start_probe(id, @rng.next()) }
  unaware_guides =
    @roll.reports_where(member => member.report.is_leading() and not member.knows_my_status)
  spec after_turn = @roll
  for at, guide in unaware_guides {
    invariant only_starts_probes(after_turn, @roll)
    invariant every done in unaware_guides[..at] { @roll.members.get(done.id)?.probe is not none }

    @roll.start_probe(guide.id, @rng.next())
  }
}

fn Handset.probe_messages(self, callee: Report, probe: Probe) -> List<Message> {
  helpers: List<Report> = if probe.age == 0 { [] } else { @roll.helpers_for(callee.id) }
  ping_and_ask(Call { ticket: probe.ticket, caller: @me, callee }, helpers)
}

// A probe's few neighbors may be the wrong ones, so before an alert everyone tries. Each call tells
// the suspect of the suspicion, so any answer has the number that clears it.
//
// The guide pings on every beat, and asks each present neighbor once in a sweep. The guide may not
// reach those who are near the suspect, so once in a sweep each guest pings and asks its own few
// neighbors too. That takes the suspicion a step further, and brings a newer number a step back.
fn Handset.search_messages(self, suspect: Member, ticket: Ticket) -> List<Message> {
  claim if @me.role is :guide and @me.status is :present { searches_for(suspect, @roll, result) }
  claim if is_guests_turn(self, suspect) { asks_a_neighbor(suspect, @roll, result) }

  call = Call { ticket, caller: @me, callee: suspect.report }
  if not @me.is_leading() {
    if not is_turn_in_sweep(@me.id, suspect.age) { return [] }
    return ping_and_ask(call, @roll.helpers_for(suspect.report.id))
  }

  helpers = @roll.reports_where(
    member => member.report.status is :present and is_turn_in_sweep(member.report.id, suspect.age)
  )
  ping_and_ask(call, helpers)
}

// Ids are random, so this spreads a sweep's packets over its beats.
fn is_turn_in_sweep(id: Id, age: Size) -> Bool { Int(id % sweep_beats) == age % sweep_beats }

fn ping_and_ask(call: Call, helpers: [Report]) -> List<Message> {
  [Message { to: call.callee.address, body: :ping(call) }]
    + helpers.map(helper => Message { to: helper.address, body: :ask(call) })
}

// Everyone gets one turn in each lap. Each lap has a new order, so that handsets that started
// together don't all ping the same member.
fn Handset.next_turn(edit self) -> Id? {
  claim @me == old @me and identical(@roll, old @roll)
  claim every id, member in @roll.members {
    if member.report.status is :present and member.probe is none and result != id {
      beats_until_suspected(self, id) < beats_until_suspected(old self, id)
    }
  }

  if @turns.is_empty() {
    @turns = @roll.reports_where(member => member.report.is_on_tour()).map(report => report.id)
    @rng.shuffle(edit @turns)
  }

  @turns.pop()
}
