// How a guide's handset counts heads.
part of handset

pub fn Handset.count_heads(edit self) -> List<Notice> {
  claim holds_only_answers(none, none, @count) and names_the_rest(result, none, none, @roll)
  claim every notice in result {
    if notice is :counted(here, total) { here == 0 and total == 0 }
  }

  if not @me.is_leading() { return [:guides_only] }
  @count = HeadCount.new(@rng.next())
  [Notice.counting] + @finish_count()
}

fn Handset.add_to_count(edit self, packet: Packet) {
  claim @me == old @me and @turns == old @turns and identical(@roll, old @roll)
  claim holds_only_answers(old @count, packet, @count)

  edit count = @count else return
  if packet.answer_to(@me.id) is some(answer) { count.take_answer(answer.call) }
}

// Ends the count and returns its lines, if everyone has answered or its time is up.
fn Handset.finish_count(edit self) -> List<Notice> {
  claim every notice in result { notice is :counted(_, _) | :not_here(_) }
  claim @me == old @me and @turns == old @turns and identical(@roll, old @roll)
  claim names_the_rest(result, old @count, none, @roll)

  count = @count else return []
  if not count.is_over(@roll) { return [] }
  notices = count.outcome(@roll)
  @count = none
  notices
}

// Whoever hasn't answered is pinged, and tried through the neighbors who were heard last. Those may
// be the wrong ones, so everyone who is here tries too, once in a sweep.
fn Handset.count_messages(self) -> List<Message> {
  claim every message in result { is_own_call(message, self) }

  count = @count else return []
  calls = @roll
    .reports_where(member => count.awaits(member.report))
    .map(callee => Call { ticket: count.ticket, caller: @me, callee })
  nearest = @roll.helpers_for(@me.id)
  helpers = @roll.reports_where(
    member => count.here.has(member.report.id)
      and member.report.is_on_tour()
      and (nearest.has(member.report) or is_turn_in_sweep(member.report.id, count.age))
  )

  // If the answers overflow the socket, this order makes the ones that fit be from different
  // people.
  var messages = calls.map(call => Message { to: call.callee.address, body: :ping(call) })
  for helper in helpers {
    messages.append(calls.map(call => Message { to: helper.address, body: :ask(call) }))
  }

  messages
}
