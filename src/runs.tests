// These show that the runs aren't cut short, since a run that stopped at once would meet its claim.
import ./sample_helpers { sample }

fn beats(count: Size) -> List<Event> { List.filled(count, Event.beat) }

test "a lone silent guest goes unnoticed for 64 beats, though their packets are repeated" {
  var guide = Handset.new(sample(0), [sample(1)], seed: 1)
  events = beats(100).flat_map(beat => [beat, :packet(Packet { sender: sample(1), body: :hello })])
  expect beats_unnoticed(edit guide, 1, events) == 64
  expect guide.roll.members[1].is_missing
}

test "a search ends in an alert, after asking a neighbor who keeps announcing themselves" {
  neighbor = u8(each(2..12))
  var guide = Handset.new(sample(0), [sample(1, :suspected), sample(neighbor)], seed: 1)
  var events = List<Event>()
  for number in 1..=60 {
    events.extend([
      :packet(Packet { sender: sample(neighbor, :present, number), body: :hello }),
      :beat,
    ])
  }

  expect search(edit guide, 1, Id(neighbor), events) is :alerted_after_asking
}

test "a call through a neighbor clears a suspicion, even if the neighbor's roll is full" {
  crowd = List.filled_by(each(0, 249), i => sample(u8(i + 3)))
  var guide = Handset.new(sample(0), [sample(2, :suspected)], seed: 1)
  var neighbor = Handset.new(sample(1), crowd, seed: 2), guest = Handset.new(sample(2), [], seed: 3)
  try_through(edit guide, edit neighbor, edit guest, ticket: 7)
  expect guide.roll.report_on(2) == sample(2, :present, 1)
}

test "a guest who stays away goes unnoticed for 60 beats after free time" {
  var guide = Handset.new(sample(0), [sample(1)], seed: 1)
  _ = guide.give_free_time(5m)
  events = beats(100) + [Event.time(Moment.epoch() + 5m)] + beats(100)
  expect beats_unnoticed(edit guide, 1, events) == 60
  expect guide.roll.members[1].is_missing
}
