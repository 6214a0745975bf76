// Free time on whole tours in memory.
import ../handset { Handset }
import ../packet { Packet }
import ../report { Id, Status }
import ../sample_helpers { sample }
import ./tour_helpers { Tour, under_way }

test "guides who give orders apart settle on the later, even if it's the shorter or is over" {
  var tour = under_way(4)
  tour.restart(1, :guide)
  for member in [0, 2] { tour.isolate(member, except: [0, 2]) }
  tour.give_free_time(0, 60m)
  tour.run(each(0, 1))  // In a tie, the higher id wins.
  tour.give_free_time(1, 10s)
  is_over = each(false, true)
  tour.run(if is_over { 20 } else { 0 })
  tour.heal()
  tour.run(6)
  for handset in tour.handsets {
    expect handset.free_time.order?.giver.id == 1 and handset.free_time.is_on != is_over
  }

  for guest in [2, 3] { expect tour.notices[guest].has(:go_back) == is_over }
}

test "a guide's order replaces the one that they hold, even if their clock is behind" {
  var tour = under_way(2)
  tour.give_free_time(0, 5m)
  _ = tour.handsets[0].set_time(tour.time() - 1s)
  tour.gather(0)
  tour.run(1)
  expect tour.notices[1].last() == :go_back
}

test "a clock that's set back doesn't bring back a free time that has ended" {
  var tour = under_way(2)
  tour.give_free_time(0, 2s)
  (start, old_packet) = (tour.time(), tour.handsets[0].packet(:hello))
  tour.run(4)
  expect tour.handsets[1].set_time(start).is_empty()
  tour.deliver(1, old_packet)
  expect tour.notices[1] == [:time_left(1500ms, sample(0)), :go_back]
}

test "a late packet gives just the time that's left, and after the end it shows nothing" {
  var tour = under_way(3)
  for guest in [1, 2] { tour.isolate(guest) }
  tour.give_free_time(0, 10s)
  late = tour.handsets[0].packet(:hello)
  tour.run(19)
  tour.deliver(1, late)
  tour.run(1)
  for guest in [1, 2] { tour.deliver(guest, late) }
  expect tour.notices[1] == [:time_left(500ms, sample(0)), :go_back] and tour.notices[2].is_empty()
}

test "free time spreads along a tour in single file, and each handset shows it once" (seed: u64) {
  var tour = under_way(8, seed)
  for member in 0..8 { tour.isolate(member, except: [member - 1, member + 1]) }
  tour.give_free_time(0, 5m)
  tour.run(30)
  for notices in tour.notices { expect notices is [:time_left(_, _)] }
}

test "a signed-out guest is shown nothing until they join, and then only if there's time left" {
  var tour = under_way(3)
  for guest in [1, 2] { tour.sign_out(guest) }
  tour.give_free_time(0, 10s)
  tour.run(10)
  for edit notices in tour.notices { notices.retain(it => it is :time_left(_, _)) }
  expect tour.notices[1].is_empty()
  tour.rejoin(1)
  expect tour.notices[1] == [:time_left(5s, sample(0))]
  tour.run(10)
  tour.rejoin(2)
  tour.run(5)
  expect not tour.notices[2].any(it => it is :time_left(_, _) | :go_back)
}

// ## Who is excused

test "an excused guest gets 60 whole beats of search, however free time ends" {
  var tour = under_way(3)
  tour.give_free_time(0, 49750ms)  // That's between the 99th beat and the next.
  tour.isolate(2)
  tour.run(99)
  if each(false, true) { tour.gather(0) }
  tour.run(60)
  expect tour.alerts().is_empty()
  tour.run(1)
  expect tour.alerts() == [2]
}

test "no beginning, replacement or end of free time moves the alert for an earlier suspect" {
  var tour = under_way(3)
  tour.isolate(2)
  while tour.status(of: 2) != :suspected { tour.run(1) }
  for _ in 0..2 {
    tour.run(20)
    tour.give_free_time(0, each(5s, 5m))
  }

  tour.run(19)
  expect tour.alerts().is_empty()
  tour.run(1)
  expect tour.alerts() == [2]
}

test "a suspect is excused once cleared, however briefly, but not by a newer suspicion" {
  var tour = under_way(3)
  tour.isolate(2)
  tour.run(10)
  tour.give_free_time(0, 5m)
  first = sample(2, each(Status.present, :suspected), 1)
  tour.deliver(0, Packet {
    sender: sample(1),
    body: :hello,
    news: [first, sample(2, :suspected, 1)],
  })

  tour.run(100)
  expect tour.alerts().is_empty() == (first.status is :present)
}

test "a guide who joins during free time excuses those who are already away" (seed: u64) {
  var tour = Tour.new(4, seed)
  tour.isolate(0)
  tour.restart(1, :guide)
  tour.run(10)
  tour.give_free_time(1, 1m)
  tour.isolate(3)
  tour.run(20)
  tour.heal()
  tour.isolate(3)
  tour.deliver(1, Packet { sender: sample(0), body: :hello })
  tour.run(100 + 59)  // The time is up on the 100th.
  expect tour.alerts().is_empty()
  tour.run(1)
  expect tour.alerts() == [3]
}

test "an extension that's heard late keeps people excused, but a new free time doesn't" {
  var tour = under_way(3)
  tour.restart(1, :guide)
  tour.give_free_time(1, 10s)
  tour.run(1)
  for member in [0, 2] { tour.isolate(member) }
  is_extension = each(true, false)
  tour.run(if is_extension { 18 } else { 19 })
  tour.give_free_time(1, 5m)
  tour.run(20)
  tour.heal()
  tour.isolate(2)
  tour.run(100)
  expect tour.alerts() == if is_extension { [] } else { [2] }
}

test "a late extension doesn't excuse a guest who was reported missing, or after a restart" {
  var tour = under_way(3)
  tour.restart(1, :guide)
  tour.give_free_time(1, 10s)
  tour.run(1)
  for member in [0, 2] { tour.isolate(member) }
  tour.run(10)
  tour.give_free_time(1, 5m)
  has_restarted = each(false, true)
  tour.run(if has_restarted { 20 } else { 80 })
  if has_restarted { tour.restart(0, :guide) }
  tour.heal()
  tour.isolate(2)
  tour.run(70)
  expect tour.handsets[0].roll.missing() == Set.of([Id(2)]) and tour.alerts(guide: 1).is_empty()
}

test "a tour that comes back from free time in single file sets off no alert" {
  var tour = under_way(12, seed: u64(each(0..5)))
  tour.give_free_time(0, 50s)
  tour.run(1)
  for member in 0..12 { tour.isolate(member) }
  tour.run(99)
  tour.heal()
  for member in 0..12 { tour.isolate(member, except: [member - 1, member + 1]) }
  tour.run(100)
  expect tour.alerts().is_empty()
}

// Gail, member 0, is seeking member 2 when she gives free time. Member 1 has gone home.
fn free_time_during_a_search() -> Tour {
  var tour = under_way(4)
  tour.sign_out(1)
  tour.run(2)
  tour.switch_off(1)
  tour.isolate(2)
  tour.run(20)
  tour.give_free_time(0, 240m)
  tour.run(5)
  tour
}

fn bring_relief(edit tour: Tour) {
  tour.restart(1, :guide)
  tour.rejoin(1)
}

test "a guide who hears late that a guest is sought gives her a whole search" {
  var tour = free_time_during_a_search()
  bring_relief(edit tour)
  tour.isolate(1)
  tour.deliver(1, Packet { ..tour.handsets[0].packet(:hello), lookouts: [] })
  tour.run(100)
  tour.deliver(1, tour.handsets[0].packet(:hello))
  tour.run(59)
  expect tour.alerts(guide: 1).is_empty()
  tour.run(1)
  expect tour.alerts(guide: 1) == [2]
}

test "no packet from before a guest was found keeps her sought, whenever it comes" {
  var tour = free_time_during_a_search()
  stale = tour.handsets[3].packet(:hello)
  tour.heal()
  tour.isolate(3)
  tour.run(5)
  tour.isolate(2)
  tour.run(20)
  bring_relief(edit tour)
  for _ in 0..5 {
    tour.deliver(1, stale)
    tour.run(20)
  }

  expect tour.alerts(guide: 1).is_empty()
}

test "a guest who is only seen by another guest is still sought by every guide" {
  var tour = free_time_during_a_search()
  tour.heal()
  tour.isolate(0)
  tour.run(20)
  expect tour.status(of: 2, seen_by: 3) == :present
  tour.isolate(2)
  tour.run(20)
  tour.heal()
  tour.isolate(2)
  bring_relief(edit tour)
  tour.run(80)
  for guide in [0, 1] { expect tour.alerts(guide) == [2] }
}

test "a giver whose folder is from before lookouts still says whom she was seeking" {
  var tour = free_time_during_a_search()
  gail = tour.handsets[0]
  var marks = gail.marks()
  marks.free_time.lookouts.clear()
  tour.handsets[0] = Handset.new(gail.me, gail.roll.reports(), seed: 1, marks: marks)
  tour.switch_off(3)
  bring_relief(edit tour)
  tour.run(80)
  expect tour.alerts(guide: 1) == [2]
}

// ## Restarts

test "no replay brings back a free time that was replaced and then ended, even after a restart" {
  (gail, hal, ann, bo) = (0, 1, 2, 3)
  var tour = under_way(4)
  tour.restart(hal, :guide)
  tour.run(2)
  for edit notices in tour.notices { notices.clear() }
  tour.recording = []
  tour.give_free_time(gail, 1m)
  tour.run(1)
  tour.isolate(ann)
  tour.run(59)
  tour.give_free_time(hal, 10m)
  tour.run(300)
  expect tour.notices[ann] is [:time_left(_, _), :go_back]
  for member in [gail, hal, bo] {
    expect tour.notices[member] is [:time_left(_, _), :time_left(_, giver)] and giver.id == hal
  }

  for edit notices in tour.notices { notices.clear() }
  tour.gather(gail)
  tour.run(22)
  old_packets = tour.end_recording()
  for has_restarted in [false, true] {
    if has_restarted { tour.restart(gail, :guide) }
    tour.play_back(old_packets)
  }

  tour.run(60)
  expect tour.notices[bo] == [:go_back] and tour.notices[ann].is_empty()
  lost = sample(2, :suspected)
  for guide in [gail, hal] {
    tour.notices[guide].retain(notice => notice is not :join_confirmed(_))
    expect tour.notices[guide]
      == [:free_time_over, :counting, :counted(2, 3), :not_here(lost), :missing(lost)]
  }
}
