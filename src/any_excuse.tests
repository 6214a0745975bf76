// Whom free time excuses, tried on generated tours with more than one guide.
import ./tours { Tour, under_way }

const gail = 0
const hal = 1
const ann = 2
const bo = 3

type Absence = switched_off | out_of_range

// The beats between one `free 10s` and the next, each of which comes before the time is up.
type Gap = Int where 1 <= it <= 19
type Gaps = List<Gap> where it.size <= 8

fn is_away(tour: Tour, guest: Int, seen_by: Int) -> Bool {
  handset = tour.handsets[seen_by]
  handset.is_away(handset.roll.members[u64(guest)])
}

// Hal misses any part of it. If he's on meanwhile, he's back before a search could end.
test "an unbroken free time keeps everyone excused, whatever a guide misses of it" (
  gaps: Gaps,
  absence: Absence,
  times: (u8, u8, u8, u8),
  seed: u64,
) {
  var tour = under_way(4, seed)
  tour.restart(hal, :guide)
  tour.run(2)
  orders = List.filled_by(gaps.size + 1, count => gaps[..count].sum())
  (ann_leaves, bo_leaves, hal_leaves) = (1 + times.0 % 10, 1 + times.1 % 100, 1 + times.2 % 50)
  hal_returns = hal_leaves + 1 + times.3 % if absence is :switched_off { 150 } else { 55 }
  for beat in 0..280 {
    if orders.has(beat) {
      tour.give_free_time(gail, if beat == orders.last() { 10m } else { 10s })
    }

    if beat == hal_leaves and absence is :switched_off { tour.switch_off(hal) }
    if beat == hal_returns and absence is :switched_off { tour.restart(hal, :guide) }
    tour.heal()
    if beat >= ann_leaves { tour.isolate(ann) }
    if beat >= bo_leaves { tour.isolate(bo) }
    if hal_leaves <= beat < hal_returns { tour.isolate(hal) }
    tour.run(1)
  }

  for guide in [gail, hal] {
    expect tour.alerts(guide).is_empty()
    for guest in [ann, bo] { expect is_away(tour, guest, seen_by: guide) }
  }
}
