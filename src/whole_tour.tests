// The rules in NOTES.md, tried on whole tours in memory.
import ./samples { sample }
import ./tours { Tour, under_way }

test "guests who join through one another all get on every roll" (seed: u64) {
  var tour = Tour.new(6, seed)
  tour.run(30)
  for member, handset in tour.handsets {
    expect handset.roll.members.size == 5
    if member > 0 {
      expect tour.notices[member].count(it => it == :confirmed(sample(0))) == 1
    }
  }
}

test "a large tour forms on a network that loses packets" {
  var tour = Tour.new(40)
  tour.loss_percent = 20
  tour.run(80)
  expect tour.handsets.all(handset => handset.roll.members.size == 39)
  expect tour.handsets[1..].all(handset => not handset.is_joining())
}

test "a guest whom a neighbor reaches isn't even suspected" (seed: u64) {
  var tour = under_way(5, seed)
  tour.isolate(4, except: [2])
  tour.run(100)
  expect tour.status(of: 4) == :present and tour.handsets[4].me.incarnation == 0
}

test "a suspicion reaches everyone, and is cleared everywhere when the guest is back" (seed: u64) {
  var tour = under_way(8, seed)
  tour.isolate(7)
  tour.run(25)
  for member in 0..7 { expect tour.status(of: 7, seen_by: member) == :suspected }

  tour.heal()
  tour.run(25)
  expect tour.handsets[7].me.incarnation == 1
  for handset in tour.handsets {
    expect handset.roll.reports().all(it => it.status is :present)
  }
}
