// A guide who signs out and leaves the tour to another, on whole tours in memory.
import random
import ../handset { Handset }
import ../report { Id, Report, Status }
import ../sample_helpers { sample }
import ./tour_helpers { Tour }

const gail = 0
const hal = 1

// Returns a tour of which only the first `size` handsets are on. Gail knows of everyone in `hers`,
// and the others of those in `theirs`.
fn tour_of(size: Int, hers: [Report], theirs: [Report], seed: u64) -> Tour {
  var tour = Tour.new(250, seed)
  everyone = List.filled_by(size, i => Report {
    ..sample(u8(i)),
    role: if i <= hal { :guide } else { :guest },
  })

  for at, me in everyone {
    known = everyone + if at == gail { hers } else { theirs }
    tour.handsets[at] = Handset.new(me, known, seed +% u64(at))
  }

  for other in size..250 { tour.switch_off(other) }
  tour
}

// Switches Gail off the moment that she's confirmed. Returns false if that takes too many beats.
fn is_confirmed_within(edit tour: Tour, beats: Int) -> Bool {
  for _ in 0..beats {
    tour.run(1)
    if tour.own_lines[gail] is :sign_out_confirmed(_) {
      tour.switch_off(gail)
      return true
    }
  }

  false
}

test "the guide who takes over is alerted about latecomers whom only the first had confirmed" {
  set_time_limit(120s)
  size = each(22, 120)
  var tour = tour_of(size, hers: [], theirs: [], seed: u64(each(0..4)))
  latecomers: List<Int> = [size, size + 1, size + 2]
  for member in 1..size {
    for other in latecomers + [gail] { tour.cut(member, other) }
  }

  for late in latecomers {
    tour.restart(late, :guest)
    tour.deliver(gail, tour.handsets[late].packet(:hello))
  }

  tour.run(5)
  for late in latecomers { expect tour.own_lines[late] is :join_confirmed(_) }
  tour.sign_out(gail)
  for late in latecomers { tour.switch_off(late) }
  tour.run(120)
  tour.heal()
  expect is_confirmed_within(edit tour, 60)
  tour.run(64 + 2 * (size + 2))
  expect tour.alerts(hal).filter(id => id != gail).sorted() == latecomers.map(late => Id(late))
}

// Bo reaches Hal, and the three others who are with Gail don't.
const bo = 2
const live = 6

type Way = straight | through_bo
type Mishap = walk(u8) | restart(u8) | replay | rejoin_and_leave
type Mishaps = List<Mishap> where it.size <= 4

// Returns the tour just after Gail's `leave`. She has news of `others`, whose handsets are off.
fn at_leave(others: Int, way: Way, seed: u64) -> Tour {
  var rng = random.new(seed)
  hers = List.filled_by(others, i => sample(u8(live + i), Status.all[rng.below(4)], 1))
  theirs = rng.sample(hers, rng.below(others + 1))
    .map(known => sample(u8(known.id), :present, 2 * rng.below(2)))
  var tour = tour_of(live, hers, theirs, seed)
  for member in 0..live { tour.isolate(member) }
  tour.give_free_time(gail, 240m)
  tour.sign_out(gail)
  tour.heal()
  for near in bo + 1..live { tour.isolate(near, except: [gail]) }
  if way is :through_bo { tour.cut(gail, hal) }
  tour
}

// The tour checks, at each confirmation, that Hal holds all that she knew.
test "within one neighbor, a guide hands over any roll in 60 beats" (
  others: u8,
  way: Way,
  seed: u64,
) {
  set_time_limit(120s)
  var tour = at_leave(244 - others % 245, way, seed)
  expect is_confirmed_within(edit tour, 60)
}

test "no loss, delay, replay or restart gets a guide confirmed too soon, or never" (
  others: u8,
  way: Way,
  mishaps: Mishaps,
  seed: u64,
) {
  set_time_limit(120s)
  var tour = at_leave(60 - others % 60, way, seed)
  (tour.loss_percent, tour.repeat_percent, tour.max_delay) = (30, 10, 2)
  tour.recording = []
  for mishap in mishaps {
    match mishap {
      :walk(beats) => tour.run(beats % 10)
      :restart(member) => tour.restart(member % 3, tour.handsets[member % 3].me.role)
      :replay => tour.replay()
      :rejoin_and_leave => {
        tour.rejoin(gail)
        for other in tour.handsets[gail].roll.reports().filter(report => report.id >= live) {
          tour.dismiss(gail, Int(other.id))
        }

        tour.sign_out(gail)
      }
    }
  }

  expect is_confirmed_within(edit tour, 200)
}

test "a guide is kept waiting if the other's roll has no room for someone, or has them signed out" {
  late = sample(249, :present, 1)
  stranger = Report { ..sample(248), id: 999 }
  crowd = List.filled_by(246, i => sample(u8(i + 3), :signed_out))
  theirs: List<Report> = if each(false, true) {
    crowd + [stranger]
  } else {
    [sample(249, :signed_out, 1)]
  }

  var tour = tour_of(3, hers: [late], theirs: theirs, seed: 1)
  tour.sign_out(gail)
  expect not is_confirmed_within(edit tour, 60)
}
