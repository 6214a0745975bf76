// Joining, signing out and coming back, on whole tours in memory.
import ../notice { Notice }
import ../sample_helpers { sample }
import ./tour_helpers { Tour, under_way }

test "guests who join through one another all get on every roll" (seed: u64) {
  var tour = Tour.new(6, seed)
  tour.run(30)
  for member, handset in tour.handsets {
    expect handset.roll.members.size == 5
    if member > 0 {
      expect tour.notices[member].count(it => it == :join_confirmed(sample(0))) == 1
    }
  }
}

test "a large tour forms on a network that loses packets" {
  var tour = Tour.new(40)
  tour.loss_percent = 20
  tour.run(80)
  expect tour.handsets.all(handset => handset.roll.members.size == 39)
  expect tour.handsets[1..].all(handset => not handset.is_joining())
}

test "a guest who signs out and walks away isn't reported, even if they were suspected" (
  seed: u64,
) {
  var tour = under_way(5, seed)
  tour.isolate(4)
  tour.run(each(0, 50))
  tour.sign_out(4)
  tour.run(3)
  expect not tour.notices[4].has(:sign_out_confirmed(sample(0)))

  tour.heal()
  tour.run(2)
  expect tour.notices[4].last() is some(:sign_out_confirmed(_))
  tour.isolate(4)
  tour.run(100)
  expect tour.notices[0] == [:signed_out(sample(4, :signed_out, 1))]
}

test "after leave, join and leave, no replayed answer confirms the second sign-out" {
  var tour = under_way(4)
  tour.isolate(3, except: [each(0, 1)])  // The answers come straight, or through a neighbor.
  tour.recording = []
  tour.sign_out(3)
  tour.run(3)
  _ = tour.handsets[3].rejoin()
  tour.run(3)
  old_packets = tour.end_recording().filter(flight => flight.to == 3)
  confirmed: List<Notice> = [:sign_out_confirmed(sample(0)), :join_confirmed(sample(0))]
  expect tour.notices[3] == confirmed

  tour.isolate(3)
  tour.sign_out(3)
  for _ in 0..3 {
    tour.play_back(old_packets)
    tour.run(1)
  }

  expect tour.notices[3] == confirmed and tour.status(of: 3) != :signed_out

  tour.heal()
  tour.run(1)
  expect tour.notices[3] == confirmed + [:sign_out_confirmed(sample(0))]
  expect tour.handsets[0].roll.report_on(3) == tour.handsets[3].me
}

test "a sign-out is confirmed through a neighbor" {
  var tour = under_way(4)
  tour.isolate(3, except: [1])
  tour.sign_out(3)
  tour.run(2)
  expect tour.notices[3] == [:sign_out_confirmed(sample(0))]
}

test "a guide who missed a sign-out learns of it from a neighbor before any alert" {
  var tour = under_way(40)
  tour.isolate(0)
  tour.sign_out(39)
  tour.run(40)
  expect tour.status(of: 39) != :signed_out

  tour.heal()
  tour.isolate(39)
  tour.run(100)
  expect tour.alerts().is_empty() and tour.status(of: 39) == :signed_out
}

test "a guest who signs out and comes back is looked after again" {
  var tour = under_way(3)
  tour.sign_out(2)
  tour.run(5)
  expect tour.handsets[2].rejoin() is :joining
  tour.run(5)
  tour.isolate(2)
  tour.run(70)
  expect tour.notices[0] == [
    :signed_out(sample(2, :signed_out, 1)),
    :joined(sample(2, :present, 2)),
    :missing(sample(2, :suspected, 2)),
  ]
}

test "a guide who signs out gets no alerts, and on coming back gives a suspect the full wait" {
  var tour = under_way(3)
  tour.isolate(2)
  tour.run(50)
  tour.sign_out(0)
  tour.run(100)
  expect tour.handsets[0].rejoin() is :alerts_on
  tour.run(59)
  expect tour.alerts().is_empty()
  tour.run(1)
  expect tour.alerts() == [2]
}
