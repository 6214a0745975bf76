// What a handset sends back when a packet arrives, as a callee or as a neighbor.
part of handset

// A neighbor keeps no record of a call that it passes on, since the call names both of its ends.
fn Handset.replies_to(self, packet: Packet) -> List<Message> {
  // A neighbor passes on a call, unless it knows of a sign-out, and passes back the answer.
  claim if packet.body is :ask(call)
      and @roll.report_on(call.callee.id) is some(callee)
      and not is_out(callee) {
    result.first() == Message { to: callee.address, body: :ping(call) }
      and result.size == if callee.incarnation > call.callee.incarnation { 2 } else { 1 }
  }

  claim if packet.body is :ask(call)
      and not @roll.members.has(call.callee.id)
      and not is_out(call.callee) {
    result == [Message { to: call.callee.address, body: :ping(call) }]
  }

  claim if packet.body is :ack(answer) and answer.call.caller.id != @me.id {
    result == [Message { to: answer.call.caller.address, body: :relay(answer) }]
  }

  // A neighbor who has a newer number than the one that it's asked about gives it to the caller.
  claim if packet.body is :ask(call)
      and @roll.report_on(call.callee.id) is some(callee)
      and callee.incarnation > call.callee.incarnation {
    result.has(Message { to: call.caller.address, body: :tell(callee) })
  }

  // A neighbor who knows of a sign-out says so to whoever is looking for that guest.
  claim if packet.body is :ask(call)
      and @roll.report_on(call.callee.id) is some(callee)
      and is_out(callee) {
    result == [Message { to: call.caller.address, body: :tell(callee) }]
  }

  // A handset only vouches for what's on its roll, and a neighbor doesn't alter its word. No reply
  // makes up a report.
  claim every message in result {
    match message.body {
      :ack(answer) => answer.call.callee == @me
        and (@roll.report_on(answer.call.caller.id) == answer.call.caller
          or (not answer.is_vouched_for
            and packet.body is :ping(call)
            and call.caller == answer.call.caller))
        and (packet.body is :ping(call) and call.entries == answer.call.entries)
        and (not answer.is_vouched_for
          or every entry in answer.call.entries { @roll.covers(entry) })
      :relay(answer) => packet.body == :ack(answer)
      :ping(call) => packet.body == :ask(call)
      :tell(report) => report == @me
        or @roll.report_on(report.id) == report
        or (packet.body is :ask(call) and call.callee == report)
      :hello | :ask(_) => false
    }
  }

  sender = packet.sender.address
  match packet.body {
    :hello =>
      @greeting_for(packet.sender.id).map(report => Message { to: sender, body: :tell(report) })
    :ask(call) => @help_with(call)

    // A ping for someone else may be for the last handset that had this address.
    :ping(call) if call.callee.id == @me.id => [Message { to: sender, body: :ack(@answer(call)) }]
    :ack(answer) if answer.call.caller.id != @me.id => [
      Message { to: answer.call.caller.address, body: :relay(answer) },
    ]
    :ping(_) | :ack(_) | :relay(_) | :tell(_) => []
  }
}

// The callee may have signed out, moved to a new address or answered someone else since the caller
// last heard of them.
fn Handset.help_with(self, call: Call) -> List<Message> {
  latest = @roll.report_on(call.callee.id) else call.callee
  ping = Message { to: latest.address, body: :ping(call) }
  tell = Message { to: call.caller.address, body: :tell(latest) }
  if not latest.is_on_tour() { return [tell] }
  if latest.incarnation > call.callee.incarnation { [ping, tell] } else { [ping] }
}

// A hello is answered with the guides, and with any dismissal of its sender. Two guides who have
// dismissed each other exchange nothing else.
fn Handset.greeting_for(self, sender: Id) -> List<Report> {
  @reports()
    .filter(report => report.is_leading() or (report.id == sender and report.status is :dismissed))
}

// The caller is told what's believed of them, in case they're suspected and don't know it.
fn Handset.answer(self, call: Call) -> Answer {
  known = @roll.report_on(call.caller.id)
  Answer {
    call: Call { ..call, caller: known else call.caller, callee: @me },
    is_vouched_for: known is not none and call.entries.all(entry => @roll.covers(entry)),
  }
}
