// How a handset takes in a packet.
part of handset

pub fn Handset.receive(edit self, packet: Packet) -> Reaction {
  claim every notice in result.notices { notice is not :missing(_) }

  // A lone guide's count of nobody is over before the packet's news puts anyone on the roll.
  claim holds_only_answers(old @count, packet, @count)
  claim names_the_rest(result.notices, old @count, packet, @roll)
    or result.notices.has(:counted(0, 0))

  claim has_heard(packet.order, old @free_time, @free_time)
  claim tells_of_ending(result.notices, old @free_time, self)

  // The handset makes up nothing about anyone else.
  claim every id, now in @roll.members {
    (old @roll).report_on(id) == now.report or packet.reports().has(now.report)
  }

  // Any newer number is taken, and starts the wait for an alert again. A packet that changes
  // nothing about a member doesn't put their alert off, unless it ends their excuse.
  claim restarts_due_waits(old self, self)
  claim every heard in packet.reports() {
    if heard.id != @me.id and (old @roll).members.has(heard.id) {
      @roll.members[heard.id].report.incarnation >= heard.incarnation
    }
  }

  // So is a suspicion of the number that's held, and so is a newcomer, unless the roll is full.
  claim every heard in packet.reports() { has_taken_in(self, heard) }
  claim if packet.body is :relay(answer) { has_taken_in(self, answer.call.callee) }

  // So is each lookout for someone on the roll.
  claim every heard in packet.all_lookouts() {
    if @roll.members.get(heard.id) is some(member) { holds_lookout(member, heard) }
  }

  // A probe is only called off by its own answer, or by a change in the member's report.
  claim @turns == old @turns and @roll.members.size >= (old @roll).members.size
  claim every id, was in (old @roll).members {
    spec now = @roll.members[id]
    now.probe == was.probe or now.report != was.report or answers_probe(packet, was)
  }

  // Nobody is shown as back without a newer number, and no alert is taken back in silence.
  claim every notice in result.notices { is_true_of_others(notice, old @roll, packet.reports()) }
  claim tells_of_returns(result.notices, old @roll, @roll)

  // A suspect who is pinged answers with a number that clears the suspicion.
  claim if packet.body is :ping(call)
      and call.callee.id == @me.id
      and call.callee.status is :suspected
      and call.callee.incarnation < max_incarnation {
    result.messages.size == 1
      and result.messages[0].to == packet.sender.address
      and result.messages[0].body is :ack(answer)
      and answer.call.caller.id == call.caller.id
      and answer.call.callee == @me
      and @me.incarnation > call.callee.incarnation
  }

  // A neighbor passes on a call, unless it knows of a sign-out, and passes back the answer.
  claim if packet.body is :ask(call)
      and @roll.report_on(call.callee.id) is some(callee)
      and not is_out(callee) {
    result.messages.first() == Message { to: callee.address, body: :ping(call) }
      and result.messages.size == if callee.incarnation > call.callee.incarnation { 2 } else { 1 }
  }

  claim if packet.body is :ask(call)
      and not @roll.members.has(call.callee.id)
      and not is_out(call.callee) {
    result.messages == [Message { to: call.callee.address, body: :ping(call) }]
  }

  claim if packet.body is :ack(answer) and answer.call.caller.id != @me.id {
    result.messages == [Message { to: answer.call.caller.address, body: :relay(answer) }]
  }

  // A sign-out or a join is only confirmed by a guide's word that they hold that very report,
  // number and all. So no confirmation of an earlier one will do. A guide's sign-out also needs
  // their word for each of her entries.
  claim is_only_vouched_by(packet, old @handover, @handover)
  claim every notice in result.notices {
    match notice {
      :sign_out_confirmed(guide) => @me.status is :signed_out
        and is_receipt(packet, self, guide)
        and has_handed_over(@handover, guide.id)
      :join_confirmed(guide) => @me.status is :present and is_receipt(packet, self, guide)
      :alerts_off => is_last_guide_out(self)
      else => true
    }
  }

  // A handset only gives that word for what's on its roll, and a neighbor doesn't alter it. No
  // reply makes up a report.
  claim every message in result.messages {
    match message.body {
      :ack(answer) => answer.call.callee == @me
        and (@roll.report_on(answer.call.caller.id) == answer.call.caller
          or (not answer.is_caller_known
            and packet.body is :ping(call)
            and call.caller == answer.call.caller))
        and (packet.body is :ping(call) and call.entries == answer.call.entries)
        and (not answer.is_caller_known
          or every entry in answer.call.entries { @roll.covers(entry) })
      :relay(answer) => packet.body == :ack(answer)
      :ping(call) => packet.body == :ask(call)
      :tell(report) => report == @me
        or @roll.report_on(report.id) == report
        or (packet.body is :ask(call) and call.callee == report)
      :hello | :ask(_) => false
    }
  }

  // A guide's first word of a sign-out is always shown, once they've saved what was handed over.
  claim if packet.body is :ack(answer) | :relay(answer)
      and @me.status is :signed_out
      and is_receipt(packet, self, answer.call.callee)
      and has_handed_over(@handover, answer.call.callee.id)
      and (old @roll).members.get(answer.call.callee.id) is some(guide)
      and not guide.knows_my_status {
    result.notices.has(:sign_out_confirmed(answer.call.callee))
  }

  // Nothing else stops the handset from trying that guide.
  claim is_only_confirmed_by(packet, old @roll, self)

  // A guide's wait lasts until they're told that it's over, which is as soon as no other guide is
  // left. They aren't told that twice.
  claim @is_handing_over == (old @is_handing_over and not says_signed_out(result.notices))
  claim if @is_handing_over { not is_last_guide_out(self) }
  claim if result.notices.has(:alerts_off) { old @is_handing_over }

  // A neighbor who has a newer number than the one that it's asked about gives it to the caller.
  claim if packet.body is :ask(call)
      and @roll.report_on(call.callee.id) is some(callee)
      and callee.incarnation > call.callee.incarnation {
    result.messages.has(Message { to: call.caller.address, body: :tell(callee) })
  }

  // A neighbor who knows of a sign-out says so to whoever is looking for that guest.
  claim if packet.body is :ask(call)
      and @roll.report_on(call.callee.id) is some(callee)
      and is_out(callee) {
    result.messages == [Message { to: call.caller.address, body: :tell(callee) }]
  }

  // This comes first, so that a packet which begins a count is never an answer to it.
  @add_to_count(packet)
  @add_to_handover(packet)

  // This comes before the replies, so that one to a suspicion already has the number that clears
  // it.
  var notices = @take_news(packet)
  if packet.body is :ack(answer) | :relay(answer) and answer.call.caller.id == @me.id {
    if @take_answer(answer) is some(confirmation) { notices.push(confirmation) }
  }

  prove is_only_confirmed_by(packet, old @roll, self) and keeps_missing(old @roll, @roll)
  if @is_handing_over { @end_handover(edit notices) }
  notices.append(@finish_count())
  Reaction { notices, messages: @replies_to(packet) }
}

fn Handset.take_news(edit self, packet: Packet) -> List<Notice> {
  claim has_heard(packet.order, old @free_time, @free_time)
  claim tells_of_ending(result, old @free_time, self) and restarts_due_waits(old self, self)
  claim keeps_confirmations(old @roll, @roll) and keeps_probes(old @roll, @roll)
  claim @turns == old @turns and @roll.members.size >= (old @roll).members.size
  claim every id, now in @roll.members {
    (old @roll).report_on(id) == now.report or packet.reports().has(now.report)
  }

  claim every heard in packet.reports() { has_taken_in(self, heard) }
  claim every heard in packet.all_lookouts() {
    if @roll.members.get(heard.id) is some(member) { holds_lookout(member, heard) }
  }

  claim tells_of_returns(result, old @roll, @roll)
  claim every notice in result { is_true_of_others(notice, old @roll, packet.reports()) }
  claim every notice in result {
    notice is not :missing(_) | :sign_out_confirmed(_) | :join_confirmed(_) | :alerts_off
      and if notice is :counted(here, total) { here == 0 and total == 0 }
  }

  // The order comes before the news, since a suspicion that arrives with it may be its doing.
  was_free_time = @free_time.is_on
  var notices: List<Notice> = if packet.order is some(order) { @follow(order) } else { [] }
  prove keeps_confirmations(old @roll, @roll) and keeps_beliefs(old self, self)
  prove leaves_out_earlier_suspects(old self, self) and restarts_due_waits(old self, self)
  notices.append(@learn(packet.reports()))
  prove restarts_due_waits(old self, self)
  prove leaves_out_earlier_suspects(old self, self)
  prove every id, before in (old @roll).members {
    if was_free_time
        and before.report.status is :suspected
        and @roll.members[id].report == before.report {
      @roll.members[id].is_excusable() == before.is_excusable()
    }
  }

  @roll.hear_lookouts(packet.all_lookouts(), is_free_time: was_free_time and @free_time.is_on)
  prove restarts_due_waits(old self, self)
  prove leaves_out_earlier_suspects(old self, self)
  @roll.note_packet_from(packet.sender.id)
  notices
}

fn Handset.learn(edit self, reports: [Report]) -> List<Notice> {
  claim @me.id == old @me.id and keeps_waits(old @roll, @roll)
  claim every heard in reports { has_taken_in(self, heard) }
  claim keeps_may_be_lost(old @roll, @roll) and keeps_suspects_lookouts(old @roll, @roll)
  claim keeps_confirmations(old @roll, @roll) and are_about_others(result)
  claim every notice in result { is_true_of_others(notice, old @roll, reports) }
  claim tells_of_returns(result, old @roll, @roll)
  claim every id, now in @roll.members {
    (old @roll).report_on(id) == now.report or reports.has(now.report)
  }

  claim if (old @roll).members.size + reports.size <= max_others {
    every heard in reports { heard.id == @me.id or @roll.members.has(heard.id) }
  }

  claim @turns == old @turns and keeps_probes(old @roll, @roll)
  claim @roll.members.size >= (old @roll).members.size
  claim @me == old @me or any heard in reports { heard.id == @me.id }

  var notices = List<Notice>()
  for at, report in reports {
    invariant @me.id == old @me.id
      and keeps_waits(old @roll, @roll)
      and moves_forward(old @roll, @roll)
    invariant every heard in reports[..at] { has_taken_in(self, heard) }
    invariant keeps_confirmations(old @roll, @roll) and are_about_others(notices)
    invariant keeps_missing(old @roll, @roll) and hastens_no_alert(old @roll, @roll)
    invariant every notice in notices { is_true_of_others(notice, old @roll, reports) }
    invariant keeps_probes(old @roll, @roll) and keeps_may_be_lost(old @roll, @roll)
    invariant tells_of_returns(notices, old @roll, @roll)
    invariant keeps_suspects_lookouts(old @roll, @roll)
    invariant @roll.members.size <= (old @roll).members.size + at
    invariant if (old @roll).members.size + reports.size <= max_others {
      every heard in reports[..at] { heard.id == @me.id or @roll.members.has(heard.id) }
    }

    if report.id == @me.id {
      @me = @me.correcting(report)
    } else {
      @roll.hear(report, edit notices)
      if @me.role is :guide { @roll.note_if_cleared(report.id) }
    }
  }

  notices
}
