import ./sample_helpers { sample }

fn handset_of(me: Report, known: [Report]) -> Handset { Handset.new(me, known, seed: 1) }

fn ping(caller: Report, callee: Report) -> Packet {
  Packet { sender: caller, body: :ping(Call { ticket: 7, caller, callee }) }
}

// Returns the call that an ack, which has to be the only message, answers.
fn answered(reaction: Reaction) -> Call {
  [Message { body: :ack(answer), .. }] = reaction.messages[..] else panic("expected one ack")
  answer.call
}

test "a caller is put on the roll once" {
  var handset = handset_of(sample(0), [])
  expect handset.receive(ping(sample(1), sample(0))).notices == [:joined(sample(1))]
  expect handset.receive(ping(sample(1), sample(0))).notices.is_empty()
  expect handset.reports() == [sample(0), sample(1)]
}

test "a suspicion is answered with a newer number, and its repeat with the same one" {
  var handset = handset_of(sample(1), [])
  for _ in 0..2 {
    reaction = handset.receive(ping(sample(2), sample(1, :suspected)))
    expect answered(reaction).callee == sample(1, :present, 1)
  }
}

test "a suspect's own ping only clears them if it has a newer number" {
  suspect = sample(1, :suspected, 4)
  var handset = handset_of(sample(0), [suspect])
  expect answered(handset.receive(ping(sample(1, :present, each(3, 4)), sample(0)))).caller
    == suspect
  expect handset.roll.report_on(1) == suspect

  _ = handset.receive(ping(sample(1, :present, 5), sample(0)))
  expect handset.roll.report_on(1) == sample(1, :present, 5)
}

test "a full roll takes nobody else, and says so" {
  var handset = handset_of(sample(0), List.filled_by(248, i => sample(u8(i + 1))))
  expect handset.receive(ping(sample(249), sample(0))).notices
    == [:joined(sample(249)), :roll_is_full]
  expect handset.receive(ping(sample(250), sample(0))).notices.is_empty()
  expect handset.reports().size == 250
}

test "a guide with a full roll doesn't confirm a newcomer" {
  var guide = handset_of(sample(0), List.filled_by(249, i => sample(u8(i + 1))))
  var newcomer = handset_of(sample(250), [sample(0)])
  [ack] = guide.receive(ping(sample(250), sample(0))).messages[..] else panic("expected an ack")
  expect not newcomer.receive(guide.packet(ack.body)).notices.has(:join_confirmed(sample(0)))
  expect newcomer.is_joining()
}

test "everyone on the tour is pinged once in a lap" {
  var handset = handset_of(sample(0), [sample(1), sample(2), sample(3, :signed_out), sample(4)])
  var ports = List<u16>()
  for _ in 0..3 {
    ports.append(handset.beat().messages.map(message => message.to.port))
  }

  expect Set.of(ports) == Set.of([u16(9001), 9002, 9004])
}

fn ack(call: Call) -> Packet {
  Packet { sender: call.callee, body: :ack(Answer { call, is_vouched_for: true }) }
}

fn first_ping(reaction: Reaction) -> Call {
  :ping(call) = reaction.messages[0].body else panic("expected a ping")
  call
}

test "a silent member is tried through the three neighbors heard last, and then suspected" {
  var handset = handset_of(sample(0), List.filled_by(7, i => sample(u8(i + 1))))
  first = handset.beat()
  expect first.messages.size == 1
  call = first_ping(first)

  near = handset.roll.reports().filter(report => report != call.callee)[2..5]
  _ = handset.beat()
  for neighbor in near { _ = handset.receive(ping(neighbor, sample(0))) }
  for _ in 0..2 {
    asks = handset.beat().messages.filter(message => message.body == :ask(call))
    expect asks.map(message => message.to) == near.map(neighbor => neighbor.address)
    expect handset.roll.report_on(call.callee.id)?.status == :present
  }

  _ = handset.beat()
  expect handset.roll.report_on(call.callee.id)?.status == :suspected
}

test "repeats of an old ack and an old ping don't answer a new probe" {
  var handset = handset_of(sample(0), [sample(1)])
  old_ack = ack(first_ping(handset.beat()))
  for _ in 0..5 {
    _ = handset.receive(old_ack)
    _ = handset.receive(ping(sample(1), sample(0)))
    _ = handset.beat()
  }

  expect handset.roll.report_on(1) == sample(1, :suspected)
}

test "a probe that began before a restart says nothing against the new number" {
  var handset = handset_of(sample(0), [sample(1)])
  for _ in 0..4 { _ = handset.beat() }
  _ = handset.receive(ping(sample(1, :present, 1), sample(0)))
  _ = handset.beat()
  expect handset.roll.report_on(1) == sample(1, :present, 1)
}

test "a neighbor pings the newest address that it knows, and tells the caller of it" {
  moved = Report { ..sample(2, :present, 1), address: sample(9).address }
  call = Call { ticket: 7, caller: sample(0), callee: sample(2) }
  var neighbor = handset_of(sample(1), [moved])
  expect neighbor.receive(Packet { sender: sample(0), body: :ask(call) }).messages == [
    Message { to: moved.address, body: :ping(call) },
    Message { to: sample(0).address, body: :tell(moved) },
  ]
}

test "the guide is alerted once, 60 beats after hearing of a suspicion, and a guest never is" {
  number = each(u8(0), 1)
  var handset = handset_of(sample(number), [sample(2, :suspected)])
  for beat in 1..=200 {
    expected: List<Notice> = if number == 0 and beat == 60 {
      [:missing(sample(2, :suspected))]
    } else {
      []
    }

    expect handset.beat().notices == expected
  }
}

test "a suspicion with a newer number starts the wait again, but doesn't undo an alert" {
  var guide = handset_of(sample(0), [sample(2, :suspected)])
  for _ in 0..59 { _ = guide.beat() }
  _ = guide.receive(ping(sample(2, :suspected, 1), sample(0)))
  for beat in 1..=60 {
    expect guide.beat().notices.size == if beat == 60 { 1 } else { 0 }
  }

  expect guide.receive(ping(sample(2, :suspected, 2), sample(0))).notices.is_empty()
  for _ in 0..100 { expect guide.beat().notices.is_empty() }
  back = sample(2, :present, 3)
  expect guide.receive(ping(back, sample(0))).notices == [:found(back)]
}

test "an answer that a guide gave while signed out confirms nothing, even once they're back" {
  (me, guide) = (sample(1, :signed_out, 1), sample(0, :present, 2))
  var handset = handset_of(me, [guide])
  late = Call { ticket: 7, caller: me, callee: sample(0, :signed_out, 1) }
  expect handset.receive(ack(late)).notices.is_empty()
  expect handset.receive(ack(Call { ..late, callee: guide })).notices
    == [:sign_out_confirmed(guide)]
}

fn other_guide(number: u8, status: Status, incarnation: u8) -> Report {
  Report { ..sample(number, status, incarnation), role: :guide }
}

fn notices_of(edit handset: Handset, news: Report) -> List<Notice> {
  handset.receive(Packet { sender: news, body: :hello }).notices
}

test "a guide waits until the last of the other guides has signed out, and is told so once" {
  var guide = handset_of(sample(0), [other_guide(1, :present, 0), other_guide(2, :suspected, 0)])
  expect guide.sign_out() is :handing_over
  (first, last) = (other_guide(1, :signed_out, 1), other_guide(2, :signed_out, 1))
  expect notices_of(edit guide, first) == [:signed_out(first)]
  expect notices_of(edit guide, last) == [:signed_out(last), :alerts_off]

  (back, out_again) = (other_guide(2, :present, 2), other_guide(2, :signed_out, 3))
  expect notices_of(edit guide, back) == [:joined(back)]
  expect notices_of(edit guide, out_again) == [:signed_out(out_again)]
}

test "a guide stops waiting for one who has started again as a guest" {
  var guide = handset_of(sample(0, :signed_out), [other_guide(1, :present, 0)])
  expect guide.own_status() is :handing_over
  expect notices_of(edit guide, sample(1, :present, 1)) == [:alerts_off]
}

test "a guest is kept waiting even when every guide has signed out" {
  var guest = handset_of(sample(1), [sample(0)])
  expect guest.sign_out() is :signing_out
  expect notices_of(edit guest, sample(0, :signed_out, 1))
    == [:signed_out(sample(0, :signed_out, 1))]
}

test "a restart marks just the suspects who were missing, and owes a line for the others who were" {
  known = List.filled_by(6, i => sample(u8(i + 1), Status.all[i % 3]))
  missing = Set.of([Id(1), 2, 3])
  guide = Handset.new(sample(0), known, seed: 1, marks: Marks { missing })
  expect guide.roll.missing() == Set.of([Id(2)])
  expect guide.returns_among(missing) == [:found(known[0]), :signed_out(known[2])]
}

test "a guest stays missing on a handset that starts again signed out, or as a guest's" {
  me = each(sample(0, :signed_out), sample(1))
  marks = Marks { missing: Set.of([Id(2)]) }
  var handset = Handset.new(me, [sample(2, :suspected)], seed: 1, marks: marks)
  for _ in 0..100 { expect handset.beat().notices.is_empty() }
  expect notices_of(edit handset, sample(2, :suspected, 1)).is_empty()
  expect notices_of(edit handset, sample(2, :present, 2)) == [:found(sample(2, :present, 2))]
}

fn hear_of(edit handset: Handset, news: Report) -> List<Notice> {
  handset.receive(Packet { sender: sample(9, :signed_out), body: :tell(news) }).notices
}

test "news of a dismissal is shown once and ends the search, and only a newer number undoes it" {
  var guide = handset_of(sample(0), [sample(1)])
  for _ in 0..each(0, 2, 10, 100) { _ = guide.beat() }
  expect hear_of(edit guide, sample(1, :dismissed)) == [:signed_out(sample(1, :dismissed))]
  for status in Status.all { expect hear_of(edit guide, sample(1, status)).is_empty() }
  for _ in 0..100 { expect guide.beat() == Reaction {} }
  expect hear_of(edit guide, sample(1, :present, 1)) == [:joined(sample(1, :present, 1))]
}

// A handset whose disk lost a sign-out starts again with that sign-out's number.
test "a late sign-out with a suspect's number doesn't pass for a dismissal" {
  var guide = handset_of(sample(0), [sample(1, :suspected, 1)])
  expect hear_of(edit guide, sample(1, :signed_out, 1)).is_empty()
  expect guide.roll.report_on(1) == sample(1, :suspected, 1)
}
