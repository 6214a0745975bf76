// These show that the runs aren't cut short, since a run that stopped at once would meet its claim.
import ./samples { sample }

fn beats(count: Size) -> List<Event> { List.filled(count, Event.beat) }

test "a lone guest who falls silent goes unnoticed for 64 beats, though their packets are repeated" {
  var guide = Handset.new(sample(0), [sample(1)], seed: 1)
  events = beats(100).flat_map(beat => [beat, :packet(Packet { sender: sample(1), body: :hello })])
  expect beats_unnoticed(edit guide, 1, events) == 64
  expect guide.roll.members[1].is_missing
}
