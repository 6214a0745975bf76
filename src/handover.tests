// A guide who signs out and leaves the tour to another, on whole tours in memory.
import ./handset { Handset }
import ./report { Id, Report }
import ./samples { sample }
import ./tours { Tour }

const gail = 0
const hal = 1

// Returns a tour of which only the first `live` handsets are on. Gail knows of everyone in `hers`,
// and the others of those in `theirs`.
fn tour_of(live: Int, hers: [Report], theirs: [Report], seed: u64) -> Tour {
  var tour = Tour.new(250, seed)
  everyone = List.filled_by(live, i => Report {
    ..sample(u8(i)),
    role: if i <= hal { :guide } else { :guest },
  })

  for at, me in everyone {
    known = everyone + if at == gail { hers } else { theirs }
    tour.handsets[at] = Handset.new(me, known, seed +% u64(at))
  }

  for other in live..250 { tour.switch_off(other) }
  tour
}

// Switches Gail off the moment that she's confirmed. Returns false if that takes too many beats.
fn is_confirmed_within(edit tour: Tour, beats: Int) -> Bool {
  for _ in 0..beats {
    tour.run(1)
    if tour.own_lines[gail] is :sign_out_confirmed(_) {
      tour.switch_off(gail)
      return true
    }
  }

  false
}

test "the guide who takes over is alerted about latecomers whom only the first had confirmed" {
  set_time_limit(120s)
  size = each(22, 120)
  var tour = tour_of(size, hers: [], theirs: [], seed: u64(each(0..6)))
  latecomers: List<Int> = [size, size + 1, size + 2]
  for member in 1..size {
    for other in latecomers + [gail] { tour.cut(member, other) }
  }

  for late in latecomers {
    tour.restart(late, :guest)
    tour.deliver(gail, tour.handsets[late].packet(:hello))
  }

  tour.run(5)
  for late in latecomers { expect tour.own_lines[late] is :join_confirmed(_) }
  tour.sign_out(gail)
  for late in latecomers { tour.switch_off(late) }
  tour.run(120)
  tour.heal()
  expect is_confirmed_within(edit tour, 60)
  tour.run(120)
  expect tour.alerts(hal).filter(id => id != gail).sorted() == latecomers.map(late => Id(late))
}
