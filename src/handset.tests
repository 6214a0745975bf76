import ./samples { sample }

fn ping(caller: Report, callee: Report) -> Packet {
  Packet { sender: caller, body: :ping(Call { ticket: 7, caller, callee }) }
}

// Returns the call that an ack, which has to be the only message, answers.
fn answered(reaction: Reaction) -> Call {
  [Message { body: :ack(call), .. }] = reaction.messages[..] else panic("expected one ack")
  call
}

test "a caller is put on the roll once" {
  var handset = Handset.new(sample(0), [])
  expect handset.receive(ping(sample(1), sample(0))).notices == [:joined(sample(1))]
  expect handset.receive(ping(sample(1), sample(0))).notices.is_empty()
  expect handset.reports() == [sample(0), sample(1)]
}

test "a suspicion is answered with a newer number, and its repeat with the same one" {
  var handset = Handset.new(sample(1), [])
  for _ in 0..2 {
    reaction = handset.receive(ping(sample(2), sample(1, :suspected)))
    expect answered(reaction).callee == sample(1, :present, 1)
  }
}

test "a suspect's own ping only clears them if it has a newer number" {
  suspect = sample(1, :suspected, 4)
  var handset = Handset.new(sample(0), [suspect])
  expect answered(handset.receive(ping(sample(1, :present, each(3, 4)), sample(0)))).caller
    == suspect
  expect handset.roll.report_on(1) == suspect

  _ = handset.receive(ping(sample(1, :present, 5), sample(0)))
  expect handset.roll.report_on(1) == sample(1, :present, 5)
}

test "a full roll takes nobody else, and says so" {
  var handset = Handset.new(sample(0), List.filled_by(248, i => sample(u8(i + 1))))
  expect handset.receive(ping(sample(249), sample(0))).notices
    == [:joined(sample(249)), :roll_is_full]
  expect handset.receive(ping(sample(250), sample(0))).notices.is_empty()
  expect handset.reports().size == 250
}
