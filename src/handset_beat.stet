// What a handset does on each beat: it probes members in turn, searches for suspects and alerts.
part of handset

// While a search for a member is running, each neighbor tries them once in this many beats.
const sweep_beats = 10

pub fn Handset.beat(edit self) -> Reaction {
  // An alert is only about someone whose suspicion has stood for 60 beats, and so never about
  // someone who is present or has signed out.
  claim every notice in result.notices {
    notice is :counted(_, _) | :not_here(_)
      or (notice is :missing(guest)
        and (old @roll).members.get(guest.id) is some(was)
        and is_overdue(was, old self))
  }

  claim names_the_rest(result.notices, old @count, none, @roll)

  // A guide is alerted about everyone who is overdue, and nobody is marked missing in silence.
  claim every id, was in (old @roll).members {
    spec is_due = @me.role is :guide and @me.status is :present and is_overdue(was, old self)
    if is_due { result.notices.has(:missing(was.report)) }
      and @roll.members[id].is_missing == (was.is_missing or is_due)
      and @roll.members[id].is_alerted == (was.is_alerted or is_due)
  }

  // Each beat brings everyone who is held to be present closer to being suspected.
  claim @me == old @me and @roll.members.size == (old @roll).members.size
  claim every id, was in (old @roll).members {
    if @me.status is :present
        and was.report.status is :present
        and @roll.members[id].report.status is :present {
      beats_until_suspected(self, id) < beats_until_suspected(old self, id)
    }
  }

  // Each probe pings, and a guide's search reaches every present neighbor in any 10 beats. A
  // guest's search reaches one, so that a suspicion gets beyond the guide's range.
  claim makes_due_calls(self, result.messages)

  // A handset keeps trying each guide who hasn't confirmed its joining or signing out.
  claim keeps_confirmations(old @roll, @roll)
  claim every _, member in @roll.members {
    if member.report.role is :guide and not is_out(member.report) and not member.has_confirmed {
      member.probe is not none
    }
  }

  // A beat only makes calls, which say what's on the roll, and never answers one.
  claim every message in result.messages { is_own_call(message, self) }

  // A beat raises nobody's number, dismisses nobody, and adds just one beat to each wait.
  claim every id, was in (old @roll).members {
    spec now = @roll.members[id]
    now.report.incarnation == was.report.incarnation
      and (now.report == was.report or now.report.status is :suspected)
      and now.age == if now.report == was.report { was.age + 1 } else { 0 }
      and now.excuse.was_away == was.excuse.was_away
  }

  @roll.beat()
  alerts: List<Notice> = if @me.is_leading() { @roll.raise_alerts(@free_time.is_on) } else { [] }
  @start_probes()
  ticket = @rng.next()
  if edit @count is some(count) { count.beat() }
  notices = alerts + @finish_count()
  Reaction { notices, messages: @calls(ticket) + @count_messages() + @handover_messages(ticket) }
}

fn Handset.calls(self, search_ticket: Ticket) -> List<Message> {
  claim makes_due_calls(self, result)
  claim every message in result { is_own_call(message, self) }

  var messages = List<Message>()
  for _, member in @roll.members {
    invariant every id, done in @roll.members {
      _rest.has(id) or makes_calls_due_to(done, self, messages)
    }

    if member.probe is some(probe) { messages.append(@probe_messages(member.report, probe)) }
    if member.is_search_running() and @me.is_on_tour() {
      messages.append(@search_messages(member, search_ticket))
    }
  }

  messages
}

// A handset that has signed out takes no turns, but keeps trying the guide until the guide knows.
fn Handset.start_probes(edit self) {
  claim @me == old @me and only_starts_probes(old @roll, @roll)
  claim every _, member in @roll.members {
    if member.report.is_leading() and not member.has_confirmed { member.probe is not none }
  }

  claim every id, was in (old @roll).members {
    if @me.status is :present and was.report.status is :present and was.probe is none {
      beats_until_suspected(self, id) < beats_until_suspected(old self, id)
    }
  }

  if @me.is_on_tour() and @next_turn() is some(id) { @roll.start_probe(id, @rng.next()) }
  awaited_guides =
    @roll.reports_where(member => member.report.is_leading() and not member.has_confirmed)
  spec after_turn = @roll
  for at, guide in awaited_guides {
    invariant only_starts_probes(after_turn, @roll)
    invariant every done in awaited_guides[..at] { @roll.members.get(done.id)?.probe is not none }

    @roll.start_probe(guide.id, @rng.next())
  }
}

fn Handset.probe_messages(self, callee: Report, probe: Probe) -> List<Message> {
  helpers: List<Report> = if probe.age == 0 { [] } else { @roll.helpers_for(callee.id) }
  ping_and_ask(Call { ticket: probe.ticket, caller: @me, callee }, helpers)
}

// A probe's few neighbors may be the wrong ones, so before an alert everyone tries. Each call tells
// the suspect of the suspicion, so any answer has the number that clears it.
//
// The guide pings on every beat, and asks each present neighbor once in a sweep. The guide may not
// reach those who are near the suspect, so once in a sweep each guest pings and asks its own few
// neighbors too. That takes the suspicion a step further, and brings a newer number a step back.
fn Handset.search_messages(self, suspect: Member, ticket: Ticket) -> List<Message> {
  claim if @me.role is :guide and @me.status is :present { searches_for(suspect, @roll, result) }
  claim if is_guests_turn(self, suspect) { asks_a_neighbor(suspect, @roll, result) }

  call = Call { ticket, caller: @me, callee: suspect.report }
  if not @me.is_leading() {
    if not is_turn_in_sweep(@me.id, suspect.age) { return [] }
    return ping_and_ask(call, @roll.helpers_for(suspect.report.id))
  }

  helpers = @roll.reports_where(
    member => member.report.status is :present and is_turn_in_sweep(member.report.id, suspect.age)
  )
  ping_and_ask(call, helpers)
}

// Ids are random, so this spreads a sweep's packets over its beats.
fn is_turn_in_sweep(id: Id, age: Size) -> Bool { Int(id % sweep_beats) == age % sweep_beats }

fn ping_and_ask(call: Call, helpers: [Report]) -> List<Message> {
  [Message { to: call.callee.address, body: :ping(call) }]
    + helpers.map(helper => Message { to: helper.address, body: :ask(call) })
}

// Everyone gets one turn in each lap. Each lap has a new order, so that handsets that started
// together don't all ping the same member.
fn Handset.next_turn(edit self) -> Id? {
  claim @me == old @me and identical(@roll, old @roll)
  claim every id, member in @roll.members {
    if member.report.status is :present and member.probe is none and result != id {
      beats_until_suspected(self, id) < beats_until_suspected(old self, id)
    }
  }

  if @turns.is_empty() {
    @turns = @roll.reports_where(member => member.report.is_on_tour()).map(report => report.id)
    @rng.shuffle(edit @turns)
  }

  @turns.pop()
}
