// How a guide's handset counts heads.
part of handset

pub fn Handset.count_heads(edit self) -> List<Notice> {
  if not @me.is_leading() { return [:guides_only] }
  @count = HeadCount.new(@rng.next())
  [Notice.counting] + @finish_count()
}

// Ends the count and returns its lines, if everyone has answered or its time is up.
fn Handset.finish_count(edit self) -> List<Notice> {
  count = @count else return []
  if not count.is_over(@roll) { return [] }
  notices = count.outcome(@roll)
  @count = none
  notices
}

// Whoever hasn't answered is pinged, and tried through the neighbors who were heard last. Those may
// be the wrong ones, so everyone who is here tries too, once in a sweep.
fn Handset.count_messages(self) -> List<Message> {
  count = @count else return []
  calls = @roll
    .reports_where(member => count.awaits(member.report))
    .map(callee => Call { ticket: count.ticket, caller: @me, callee })
  nearest = @roll.helpers_for(@me.id)
  helpers = @roll.reports_where(
    member => count.here.has(member.report.id)
      and member.report.is_on_tour()
      and (nearest.has(member.report) or is_turn_in_sweep(member.report.id, count.age))
  )

  // If the answers overflow the socket, this order makes the ones that fit be from different
  // people.
  var messages = calls.map(call => Message { to: call.callee.address, body: :ping(call) })
  for helper in helpers {
    messages.append(calls.map(call => Message { to: helper.address, body: :ask(call) }))
  }

  messages
}
