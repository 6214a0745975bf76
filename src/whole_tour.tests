// The rules in NOTES.md, tried on whole tours in memory.
import ./samples { sample }
import ./tours { Tour }

test "guests who join through one another all get on every roll" (seed: u64) {
  var tour = Tour.new(6, seed)
  tour.run(30)
  for member, handset in tour.handsets {
    expect handset.roll.members.size == 5
    if member > 0 {
      expect tour.notices[member].count(it => it == :confirmed(sample(0))) == 1
    }
  }
}

test "a large tour forms on a network that loses packets" {
  var tour = Tour.new(40)
  tour.loss_percent = 20
  tour.run(80)
  expect tour.handsets.all(handset => handset.roll.members.size == 39)
  expect tour.handsets[1..].all(handset => not handset.is_joining())
}
