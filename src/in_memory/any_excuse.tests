// Whom free time excuses, tried on generated tours with more than one guide.
import ../packet { Packet }
import ../report { Id, Report }
import ../sample_helpers { sample }
import ./tour_helpers { Tour, under_way }

const gail = 0
const hal = 1
const ann = 2
const bo = 3

type Absence = switched_off | out_of_range

// The beats between one `free 10s` and the next, each of which comes before the time is up.
type Gap = Int where 1 <= it <= 19
type Gaps = List<Gap> where it.size <= 8

fn is_away(tour: Tour, guest: Int, seen_by: Int) -> Bool {
  handset = tour.handsets[seen_by]
  handset.is_away(handset.roll.members[u64(guest)])
}

// Hal misses any part of it. If he's on meanwhile, he's back before a search could end.
test "an unbroken free time keeps everyone excused, whatever a guide misses of it" (
  gaps: Gaps,
  absence: Absence,
  times: (u8, u8, u8, u8),
  seed: u64,
) {
  var tour = under_way(4, seed)
  tour.restart(hal, :guide)
  tour.run(2)
  orders = List.filled_by(gaps.size + 1, count => gaps[..count].sum())
  (ann_leaves, bo_leaves, hal_leaves) = (1 + times.0 % 10, 1 + times.1 % 100, 1 + times.2 % 50)
  hal_returns = hal_leaves + 1 + times.3 % if absence is :switched_off { 150 } else { 55 }
  for beat in 0..280 {
    if orders.has(beat) {
      tour.give_free_time(gail, if beat == orders.last() { 10m } else { 10s })
    }

    if beat == hal_leaves and absence is :switched_off { tour.switch_off(hal) }
    if beat == hal_returns and absence is :switched_off { tour.restart(hal, :guide) }
    tour.heal()
    if beat >= ann_leaves { tour.isolate(ann) }
    if beat >= bo_leaves { tour.isolate(bo) }
    if hal_leaves <= beat < hal_returns { tour.isolate(hal) }
    tour.run(1)
  }

  for guide in [gail, hal] {
    expect tour.alerts(guide).is_empty()
    for guest in [ann, bo] { expect is_away(tour, guest, seen_by: guide) }
  }
}

// What becomes of a guest. One who is glimpsed gives a newer number, but the guides only hear of a
// suspicion of it.
type Fate = stays | wanders_off | lost | glimpsed | found_and_wanders_off
type Fates = List<Fate> where 1 <= it.size <= 4

type Guide = gail | hal
type Step = walk(u8) | restart(Guide) | extend(Guide) | replay | glimpse(Guide) | relieve_gail
type Steps = List<Step> where it.size <= 8

fn guests_who(fates: [Fate], test: fn(Fate) -> Bool) -> List<Int> {
  List.filled_by(fates.size, at => 2 + at).filter(guest => test(fates[guest - 2]))
}

fn glimpse(edit tour: Tour, guide: Int, fates: [Fate]) {
  for guest in guests_who(fates, fate => fate is :glimpsed) {
    tour.restart(guest, :guest)
    suspicion = Report { ..tour.handsets[guest].me, status: :suspected }
    tour.deliver(guide, Packet { sender: sample(gail), body: :tell(suspicion) })
  }
}

// Returns the tour at the time when Hal, who has been off, is about to start.
fn before_relief(fates: [Fate], beats_sought: Int, seed: u64) -> Tour {
  var tour = under_way(2 + fates.size, seed)
  tour.sign_out(hal)
  tour.run(5)
  tour.switch_off(hal)
  tour.recording = []
  for guest in guests_who(fates, fate => fate is not :stays | :wanders_off) { tour.isolate(guest) }
  tour.run(16 + beats_sought)
  tour.give_free_time(gail, 240m)
  tour.run(1)
  tour.heal()
  for guest in guests_who(fates, fate => fate is not :stays | :found_and_wanders_off) {
    tour.isolate(guest)
  }

  tour.run(16)
  for guest in guests_who(fates, fate => fate is :found_and_wanders_off) { tour.isolate(guest) }
  glimpse(edit tour, gail, fates)
  tour
}

test "a second guide seeks just those whom the giver was seeking, until they're cleared" (
  fates: Fates,
  beats_sought: u8,
  steps: Steps,
  seed: u64,
) {
  var tour = before_relief(fates, beats_sought % 80, seed)
  tour.restart(hal, :guide)
  tour.rejoin(hal)
  tour.run(3)
  for step in steps {
    match step {
      :walk(beats) => tour.run(beats % 80)
      :restart(guide) => tour.restart(Int(guide), :guide)
      :extend(guide) => tour.give_free_time(Int(guide), 200m)
      :replay => tour.replay()
      :glimpse(guide) => glimpse(edit tour, Int(guide), fates)
      :relieve_gail => {
        tour.sign_out(gail)
        tour.run(10)
        tour.switch_off(gail)
      }
    }
  }

  tour.run(80)
  lost = guests_who(fates, fate => fate is :lost | :glimpsed).map(guest => Id(guest))
  expect Set.of(tour.alerts(hal)) == Set.of(lost)
  for guest in guests_who(fates, fate => fate is :wanders_off | :found_and_wanders_off) {
    expect is_away(tour, guest, seen_by: hal)
  }
}
