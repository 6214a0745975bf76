// How a handset takes in a packet.
part of handset

pub fn Handset.receive(edit self, packet: Packet) -> Reaction {
  // The handset makes up nothing about anyone else.
  claim every id, now in @roll.members {
    (old @roll).report_on(id) == now.report or packet.reports().has(now.report)
  }

  // Any newer number is taken, and starts the wait for an alert again. A packet that changes
  // nothing about a member doesn't put their alert off, unless it ends their excuse.
  claim restarts_due_waits(old self, self)
  claim every heard in packet.reports() {
    if heard.id != @me.id and (old @roll).members.has(heard.id) {
      @roll.members[heard.id].report.incarnation >= heard.incarnation
    }
  }

  // So is a suspicion of the number that's held, and so is a newcomer, unless the roll is full.
  claim every heard in packet.reports() { has_taken_in(self, heard) }
  claim if packet.body is :relay(answer) { has_taken_in(self, answer.call.callee) }

  // So is each lookout for someone on the roll.
  claim every heard in packet.all_lookouts() {
    if @roll.members.get(heard.id) is some(member) { holds_lookout(member, heard) }
  }

  // A probe is only called off by its own answer, or by a change in the member's report.
  claim @turns == old @turns and @roll.members.size >= (old @roll).members.size
  claim every id, was in (old @roll).members {
    spec now = @roll.members[id]
    now.probe == was.probe or now.report != was.report or answers_probe(packet, was)
  }

  // No packet raises an alert, or takes one back in silence. Nobody is shown as back without a
  // newer number.
  claim every notice in result.notices { notice is not :missing(_) }
  claim every notice in result.notices { is_true_of_others(notice, old @roll, packet.reports()) }
  claim tells_of_returns(result.notices, old @roll, @roll)

  // A lone guide's count of nobody is over before the packet's news puts anyone on the roll.
  claim holds_only_answers(old @count, packet, @count)
  claim names_the_rest(result.notices, old @count, packet, @roll)
    or result.notices.has(:counted(0, 0))

  // A later order is taken, and any ending that it brings is shown.
  claim has_heard(packet.order, old @free_time, @free_time)
  claim tells_of_ending(result.notices, old @free_time, self)

  // The claims on `replies_to` say what a neighbor does, and what an answer vouches for.
  claim result.messages == @replies_to(packet)

  // A suspect who is pinged answers with a number that clears the suspicion.
  claim if packet.body is :ping(call)
      and call.callee.id == @me.id
      and call.callee.status is :suspected
      and call.callee.incarnation < max_incarnation {
    result.messages.size == 1
      and result.messages[0].to == packet.sender.address
      and result.messages[0].body is :ack(answer)
      and answer.call.caller.id == call.caller.id
      and answer.call.callee == @me
      and @me.incarnation > call.callee.incarnation
  }

  // A join or a sign-out is only confirmed once a guide has vouched for it, and for any handover.
  claim is_only_vouched_by(packet, old @handover, @handover)
  claim is_only_confirmed_by(packet, old @roll, self)
  claim confirms_only_on_receipt(result.notices, packet, self)
  claim shows_first_receipt(result.notices, packet, old @roll, self)
  claim waits_until_told(result.notices, old self, self)

  // This comes first, so that a packet which begins a count is never an answer to it.
  @add_to_count(packet)
  @add_to_handover(packet)

  // This comes before the replies, so that one to a suspicion already has the number that clears
  // it.
  var notices = @take_news(packet)
  if packet.answer_to(@me.id) is some(answer) {
    if @take_answer(answer) is some(confirmation) { notices.push(confirmation) }
  }

  prove is_only_confirmed_by(packet, old @roll, self) and keeps_missing(old @roll, @roll)
  if @is_handing_over { @end_handover(edit notices) }
  prove confirms_only_on_receipt(notices, packet, self)
    and waits_until_told(notices, old self, self)
  prove every notice in notices {
    if notice is :counted(here, total) { here == 0 and total == 0 }
  }

  notices.append(@finish_count())
  Reaction { notices, messages: @replies_to(packet) }
}

fn Handset.take_news(edit self, packet: Packet) -> List<Notice> {
  claim has_heard(packet.order, old @free_time, @free_time)
  claim tells_of_ending(result, old @free_time, self) and restarts_due_waits(old self, self)
  claim keeps_confirmations(old @roll, @roll) and keeps_probes(old @roll, @roll)
  claim @turns == old @turns and @roll.members.size >= (old @roll).members.size
  claim every id, now in @roll.members {
    (old @roll).report_on(id) == now.report or packet.reports().has(now.report)
  }

  claim every heard in packet.reports() { has_taken_in(self, heard) }
  claim every heard in packet.all_lookouts() {
    if @roll.members.get(heard.id) is some(member) { holds_lookout(member, heard) }
  }

  claim tells_of_returns(result, old @roll, @roll)
  claim every notice in result { is_true_of_others(notice, old @roll, packet.reports()) }
  claim every notice in result {
    notice is not :missing(_) | :sign_out_confirmed(_) | :join_confirmed(_) | :alerts_off
      and if notice is :counted(here, total) { here == 0 and total == 0 }
  }

  // The order comes before the news, since a suspicion that arrives with it may be its doing.
  was_free_time = @free_time.is_on
  var notices: List<Notice> = if packet.order is some(order) { @follow(order) } else { [] }
  prove keeps_confirmations(old @roll, @roll) and keeps_beliefs(old self, self)
  prove leaves_out_earlier_suspects(old self, self) and restarts_due_waits(old self, self)
  notices.append(@learn(packet.reports()))
  prove restarts_due_waits(old self, self)
  prove leaves_out_earlier_suspects(old self, self)
  prove every id, before in (old @roll).members {
    if was_free_time
        and before.report.status is :suspected
        and @roll.members[id].report == before.report {
      @roll.members[id].is_excusable() == before.is_excusable()
    }
  }

  @roll.hear_lookouts(packet.all_lookouts(), is_free_time: was_free_time and @free_time.is_on)
  prove restarts_due_waits(old self, self)
  prove leaves_out_earlier_suspects(old self, self)
  @roll.note_packet_from(packet.sender.id)
  notices
}

fn Handset.learn(edit self, reports: [Report]) -> List<Notice> {
  claim @me.id == old @me.id and keeps_waits(old @roll, @roll)
  claim every heard in reports { has_taken_in(self, heard) }
  claim keeps_may_be_lost(old @roll, @roll) and keeps_suspects_lookouts(old @roll, @roll)
  claim keeps_confirmations(old @roll, @roll) and are_about_others(result)
  claim every notice in result { is_true_of_others(notice, old @roll, reports) }
  claim tells_of_returns(result, old @roll, @roll)
  claim every id, now in @roll.members {
    (old @roll).report_on(id) == now.report or reports.has(now.report)
  }

  claim if (old @roll).members.size + reports.size <= max_others {
    every heard in reports { heard.id == @me.id or @roll.members.has(heard.id) }
  }

  claim @turns == old @turns and keeps_probes(old @roll, @roll)
  claim @roll.members.size >= (old @roll).members.size
  claim @me == old @me or any heard in reports { heard.id == @me.id }

  var notices = List<Notice>()
  for at, report in reports {
    invariant @me.id == old @me.id
      and keeps_waits(old @roll, @roll)
      and moves_forward(old @roll, @roll)
    invariant every heard in reports[..at] { has_taken_in(self, heard) }
    invariant keeps_confirmations(old @roll, @roll) and are_about_others(notices)
    invariant keeps_missing(old @roll, @roll) and hastens_no_alert(old @roll, @roll)
    invariant every notice in notices { is_true_of_others(notice, old @roll, reports) }
    invariant keeps_probes(old @roll, @roll) and keeps_may_be_lost(old @roll, @roll)
    invariant tells_of_returns(notices, old @roll, @roll)
    invariant keeps_suspects_lookouts(old @roll, @roll)
    invariant @roll.members.size <= (old @roll).members.size + at
    invariant if (old @roll).members.size + reports.size <= max_others {
      every heard in reports[..at] { heard.id == @me.id or @roll.members.has(heard.id) }
    }

    if report.id == @me.id {
      @me = @me.correcting(report)
    } else {
      @roll.hear(report, edit notices)
      if @me.role is :guide { @roll.note_if_cleared(report.id) }
    }
  }

  notices
}
