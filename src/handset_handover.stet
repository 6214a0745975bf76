// How a guide who has signed out gives her roll to the other guides.
part of handset

fn Handset.begin_handover(edit self) {
  claim @me == old @me and @turns == old @turns and identical(@roll, old @roll)
  claim begins_handover(self)

  is_leaving = @me.role is :guide and not @me.is_on_tour()
  @handover = Handover.new(if is_leaving { @roll.entries() } else { [] })
}

fn Handset.add_to_handover(edit self, packet: Packet) {
  claim @me == old @me and @turns == old @turns and identical(@roll, old @roll)
  claim is_only_vouched_by(packet, old @handover, @handover)

  if packet.body is :ack(answer) | :relay(answer) and answer.call.caller.id == @me.id {
    way: Way = if packet.body is :ack(_) { :straight } else { :through(packet.sender.address) }
    @handover.take_answer(answer, way)
  }
}

// The entries go by the way that a guide last answered. A probe's few neighbors may be the wrong
// ones, so while the user waits, everyone is asked to try that guide once in a sweep.
fn Handset.handover_messages(self, ticket: Ticket) -> List<Message> {
  claim every message in result { is_own_call(message, self) }

  var messages = List<Message>()
  for id, guide in @roll.members {
    if not guide.report.is_leading() or guide.knows_my_status { continue }
    call = Call { ticket, caller: @me, callee: guide.report }
    if @is_handing_over {
      helpers = @roll.reports_where(
        member => member.report.id != id and is_turn_in_sweep(member.report.id, guide.age)
      )
      messages.append(helpers.map(helper => Message { to: helper.address, body: :ask(call) }))
    }

    way = @handover.ways.get(id) else continue
    for entries in @handover.due_to(id, guide.age) {
      messages.push(match way {
        :straight => Message { to: guide.report.address, body: :ping(Call { ..call, entries }) }
        :through(neighbor) => Message { to: neighbor, body: :ask(Call { ..call, entries }) }
      })
    }
  }

  messages
}
