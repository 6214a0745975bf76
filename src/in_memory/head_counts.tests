// Counts on whole tours in memory.
import ../report { Id }
import ./tour_helpers { Tour, under_way }

// Returns the total and the absent ids of the guide's last count, if it has ended.
fn outcome(tour: Tour) -> (Int, Int, List<Id>)? {
  lines = tour.notices[0][(try tour.notices[0].find_last_where(line => line is :counting))..]
  :counted(here, total) = try lines.first_where(line => line is :counted(_, _)) else return none
  (here, total, lines.filter_map(line => if line is :not_here(guest) { guest.id } else { none }))
}

test "no held or repeated packet counts a guest who is gone, or one whom only they could reach" {
  var tour = under_way(4, seed: u64(each(0..5)))
  tour.restart(1, :guide)
  tour.isolate(3, except: [2])
  tour.recording = []
  tour.count_heads(0)
  tour.run(2)
  expect outcome(tour) == (3, 3, [])

  tour.restart(2, :guest)
  tour.held_back = 2
  if each(false, true) { tour.count_heads(0) }
  tour.run(3)
  tour.isolate(2)
  old_packets = tour.end_recording().filter(flight => flight.to != 2)
  if each(false, true) { tour.restart(0, :guide) }
  tour.count_heads(0)
  for _ in 0..21 {
    tour.play_back(old_packets)
    expect outcome(tour) is none
    tour.run(1)
  }

  expect outcome(tour) == (1, 3, [2, 3])
}

test "in a tour of 250, any one neighbor is enough to be counted" {
  set_time_limit(120s)
  var tour = under_way(250)
  for far in 240..250 { tour.isolate(far, except: [far - 100]) }
  tour.count_heads(0)
  tour.run(11)
  expect outcome(tour) == (249, 249, [])
}

test "the total has the missing, and whoever is on the tour when the count ends" {
  var tour = under_way(5)
  tour.isolate(1)
  tour.sign_out(2)
  tour.run(80)
  expect tour.alerts() == [1]

  tour.count_heads(0)
  tour.run(5)
  tour.rejoin(2)
  for guest in [3, 4] { tour.sign_out(guest) }
  tour.run(16)
  expect outcome(tour) == (1, 2, [1])
}

test "a count ends as soon as the last whom it waits for answers, or is known to have left" {
  var tour = under_way(3)
  tour.isolate(2)
  tour.count_heads(0)
  tour.run(19)
  has_left = each(false, true)
  if has_left { tour.sign_out(2) }
  tour.heal()
  tour.run(1)
  total = if has_left { 1 } else { 2 }
  expect outcome(tour) == (total, total, [])
}

test "a new count replaces one under way, and keeps none of its answers" {
  var tour = under_way(3)
  tour.isolate(2)
  tour.count_heads(0)
  tour.run(10)
  tour.isolate(1)
  tour.count_heads(0)
  tour.run(20)
  expect outcome(tour) is none
  tour.run(1)
  expect outcome(tour) == (0, 2, [1, 2])
}

test "signing out or a restart drops a count" {
  var tour = under_way(3)
  tour.count_heads(0)
  if each(false, true) { tour.sign_out(0) } else { tour.restart(0, :guide) }
  tour.rejoin(0)
  tour.run(30)
  expect tour.notices[0] == [:counting]
}
