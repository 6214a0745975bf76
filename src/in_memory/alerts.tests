// Searches and alerts, on whole tours in memory that split, string out and replay packets.
import ../report { Id }
import ../sample_helpers { sample }
import ./tour_helpers { under_way }

test "a guest whom a neighbor reaches isn't even suspected" (seed: u64) {
  var tour = under_way(5, seed)
  tour.isolate(4, except: [2])
  tour.run(100)
  expect tour.status(of: 4) == :present and tour.handsets[4].me.incarnation == 0
}

test "a suspicion reaches everyone, and is cleared everywhere when the guest is back" (seed: u64) {
  var tour = under_way(8, seed)
  tour.isolate(7)
  tour.run(25)
  for member in 0..7 { expect tour.status(of: 7, seen_by: member) == :suspected }

  tour.heal()
  tour.run(25)
  expect tour.handsets[7].me.incarnation == 1
  for handset in tour.handsets {
    expect handset.roll.reports().all(it => it.status is :present)
  }
}

test "a lost guest is reported to the guide, and so is their return" (seed: u64) {
  var tour = under_way(6, seed)
  tour.isolate(3)
  tour.run(60)
  expect tour.alerts().is_empty()
  tour.run(20)
  expect tour.alerts() == [3]

  tour.heal()
  tour.run(70)
  expect tour.notices[0] == [:missing(sample(3, :suspected)), :found(sample(3, :present, 1))]
}

test "in a large tour, any one neighbor is enough to prevent an alert" {
  var tour = under_way(30)
  tour.isolate(29, except: [each(1, 10, 17, 28)])
  tour.run(200)
  expect tour.handsets[29].me.incarnation > 0  // So it was suspected.
  expect tour.alerts().is_empty()
}

test "a tour that's strung out in single file sets off no alert" {
  var tour = under_way(8, seed: u64(each(0..10)))
  for member in 0..8 { tour.isolate(member, except: [member - 1, member + 1]) }
  tour.run(300)
  expect tour.alerts().is_empty()
}

test "thirty in single file set off no alert" {
  set_time_limit(120s)
  var tour = under_way(30, seed: 1)
  for member in 0..30 { tour.isolate(member, except: [member - 1, member + 1]) }
  tour.run(150)
  expect tour.alerts().is_empty()
}

test "seventy in two rooms, with one pair in touch at the door, are alerted about just who's lost" {
  set_time_limit(120s)
  var tour = under_way(70)
  for near in 0..35 {
    for far in 35..70 {
      if (near, far) != (34, 35) { tour.cut(near, far) }
    }
  }

  tour.isolate(69)
  tour.run(200)
  expect tour.alerts() == [69]
}

test "when a tour splits, the guide is alerted about just the other half" {
  var tour = under_way(12)
  for member in 0..6 { tour.isolate(member, except: [0, 1, 2, 3, 4, 5]) }
  tour.run(100)
  tour.heal()
  tour.run(100)
  expect tour.alerts().sorted() == [6, 7, 8, 9, 10, 11]
  expect tour.notices[0].count(notice => notice is :found(_)) == 6
}

test "on a network that loses, delays and repeats, just the lost guest is reported" {
  var tour = under_way(each(2, 3, 10), seed: u64(each(0..10)))
  tour.loss_percent = 30
  tour.repeat_percent = 20
  tour.max_delay = 3
  tour.run(200)
  expect tour.alerts().is_empty()

  tour.isolate(1)
  tour.run(110)
  expect tour.alerts() == [1]
}

test "replaying every packet ever sent doesn't hide a lost guest, or find them" {
  var tour = under_way(4, seed: u64(each(0..5)))
  tour.recording = []

  // An earlier scare leaves packets with several of the guest's numbers.
  tour.isolate(3)
  tour.run(10)
  tour.heal()
  tour.run(15)
  old_packets = tour.end_recording().filter(flight => flight.to != 3)

  tour.isolate(3)
  for _ in 0..90 {
    tour.play_back(old_packets)
    tour.run(1)
  }

  expect tour.notices[0] == [:missing(sample(3, :suspected, 1))]
}

test "a lost guest whose last announcement arrives very late is found, and then reported again" {
  var tour = under_way(3)
  tour.isolate(2)
  tour.run(80)
  tour.restart(2, :guest)
  late = tour.handsets[2].packet(:hello)
  for _ in 0..2 {
    tour.deliver(0, late)
    tour.run(80)
  }

  expect tour.notices[0] == [
    :missing(sample(2, :suspected)),
    :found(sample(2, :present, 1)),
    :missing(sample(2, :suspected, 1)),
  ]
}

test "after the guide's restart, old packets don't find a missing guest, and their return does" {
  var tour = under_way(4, seed: u64(each(0..5)))
  tour.restart(1, :guide)
  tour.recording = []
  tour.run(20)
  tour.isolate(3)
  tour.run(80)
  old_packets = tour.end_recording().filter(flight => flight.to == 0)
  expect tour.alerts() == [3]

  tour.restart(0, :guide)
  for _ in 0..20 {
    tour.play_back(old_packets)
    tour.run(1)
    expect tour.handsets[0].roll.missing() == Set.of([Id(3)])
  }

  tour.heal()
  tour.run(100)
  expect tour.notices[0].filter(notice => notice is :missing(_) | :found(_))
    == [:missing(sample(3, :suspected)), :found(sample(3, :present, 1))]
}
