// How a guide confirms the user's joining or signing out. A user who is a guide first has to give
// her roll to the other guides, and anyone else has nothing to hand over.
part of handset

fn Handset.begin_handover(edit self) {
  claim @me == old @me and @turns == old @turns and identical(@roll, old @roll)
  claim begins_handover(self)

  is_leaving = @me.role is :guide and not @me.is_on_tour()
  @handover = Handover.new(if is_leaving { @roll.entries() } else { [] })
}

fn Handset.add_to_handover(edit self, packet: Packet) {
  claim @me == old @me and @turns == old @turns and identical(@roll, old @roll)
  claim is_only_vouched_by(packet, old @handover, @handover)

  answer = packet.answer_to(@me.id) else return
  way: Way = if packet.body is :ack(_) { :straight } else { :through(packet.sender.address) }
  @handover.take_answer(answer, way)
}

// The entries go by the way that a guide last answered. A probe's few neighbors may be the wrong
// ones, so while the user waits, everyone is asked to try that guide once in a sweep.
fn Handset.handover_messages(self, ticket: Ticket) -> List<Message> {
  claim every message in result { is_own_call(message, self) }

  var messages = List<Message>()
  for id, guide in @roll.members {
    if not guide.report.is_leading() or guide.has_confirmed { continue }
    call = Call { ticket, caller: @me, callee: guide.report }
    if @is_handing_over {
      helpers = @roll.reports_where(
        member => member.report.id != id and is_turn_in_sweep(member.report.id, guide.age)
      )
      messages.append(helpers.map(helper => Message { to: helper.address, body: :ask(call) }))
    }

    way = @handover.ways.get(id) else continue
    for entries in @handover.due_to(id, guide.age) {
      messages.push(match way {
        :straight => Message { to: guide.report.address, body: :ping(Call { ..call, entries }) }
        :through(neighbor) => Message { to: neighbor, body: :ask(Call { ..call, entries }) }
      })
    }
  }

  messages
}

// Returns a confirmation, if the answer is a guide's first word of this handset's own status since
// they saved all that it had to hand over.
fn Handset.take_answer(edit self, answer: Answer) -> Notice? {
  claim if answer.is_vouched_for
      and answer.call.caller == @me
      and answer.call.callee.is_leading()
      and has_handed_over(@handover, answer.call.callee.id)
      and @me.status is :signed_out
      and (old @roll).members.get(answer.call.callee.id) is some(guide)
      and guide.report.is_leading()
      and not guide.has_confirmed {
    result == :sign_out_confirmed(answer.call.callee)
  }

  claim result is none or has_handed_over(@handover, answer.call.callee.id)
  claim every id, was in (old @roll).members {
    @roll.members[id].probe == was.probe
      or (id == answer.call.callee.id and was.probe?.ticket == answer.call.ticket)
  }

  Call { ticket, caller, callee, .. } = answer.call
  @roll.take_answer(callee.id, ticket)
  is_held_by_guide = callee.is_leading()
    and answer.is_vouched_for
    and caller == @me
    and @handover.owed_to(callee.id).is_empty()
  if not (is_held_by_guide and @roll.note_confirmation(callee.id)) { return none }
  if @me.is_on_tour() { :join_confirmed(callee) } else { :sign_out_confirmed(callee) }
}

// Ends a guide's wait if a packet's notices confirm the sign-out, or if nobody is left who could.
fn Handset.end_handover(edit self, edit notices: List<Notice>) {
  if notices.any(notice => notice is :sign_out_confirmed(_)) {
    @is_handing_over = false
  } else if not @roll.has_guide_on_tour() {
    @is_handing_over = false
    notices.push(:alerts_off)
  }
}
