// The rules in NOTES.md, tried on generated tours. The proofs are about one handset, and these show
// that a group of them works together, whatever has happened to it.
import ../handset { Handset }
import ../notice { Notice }
import ../report { Id, Report, Role, Status }
import ../sample_helpers { sample }
import ./tour_helpers { Tour, under_way }

// Gail and Hal are the guides.
type Who = gail | hal | ann | bo | cy

type Step =
  | walk(u8)
  | cut(Who, Who)
  | lose(Who)
  | heal
  | leave(Who)
  | join(Who)
  | restart(Who)
  | replay
  | dismiss(Who, Who)

type Steps = List<Step> where it.size <= 16

const size = 5
const guides = 2

fn after_steps(steps: [Step], seed: u64) -> Tour {
  var tour = under_way(size, seed)
  tour.restart(Int(Who.hal), :guide)
  (tour.loss_percent, tour.repeat_percent, tour.max_delay) = (10, 10, 2)
  tour.recording = []
  for step in steps {
    match step {
      :walk(beats) => tour.run(Int(beats) % 80)
      :cut(a, b) => tour.cut(Int(a), Int(b))
      :lose(who) => tour.isolate(Int(who))
      :heal => tour.heal()
      :leave(who) => tour.sign_out(Int(who))
      :join(who) => tour.rejoin(Int(who))
      :restart(who) => tour.restart(Int(who), tour.handsets[Int(who)].me.role)
      :replay => tour.replay()
      :dismiss(who, other) => tour.dismiss(Int(who), Int(other))
    }

    tour.run(1)

    // Nobody holds a number that its owner hasn't given.
    for handset in tour.handsets {
      for id, member in handset.roll.members {
        expect member.report.incarnation <= tour.handsets[Int(id)].me.incarnation
      }
    }

    // Each roll marks just those whom its user has been left searching for.
    for at, handset in tour.handsets {
      for id, member in handset.roll.members {
        expect member.is_missing == is_searching(tour.notices[at], id)
      }
    }
  }

  tour
}

fn is_searching(notices: [Notice], id: Id) -> Bool {
  latest = notices.last_where(
    notice => notice is :missing(guest) | :found(guest) | :signed_out(guest) and guest.id == id
  )
  latest is some(:missing(_))
}

fn is_leading(tour: Tour, member: Int) -> Bool {
  member < guides and tour.handsets[member].me.is_on_tour()
}

test "once the network works, each guide has the truth, and is alerted about just who's lost next" (
  steps: Steps,
  lost: Who,
  seed: u64,
) {
  expect_recovery(steps, lost, seed)
}

test "so it is after dismissals of handsets that weren't dead, even of both guides' by each other" (
  steps: Steps,
  lost: Who,
  seed: u64,
) {
  mistakes: List<Step> = [
    :lose(:ann),
    :lose(:hal),
    :walk(20),
    :dismiss(:gail, :ann),
    :dismiss(:gail, :hal),
    :dismiss(:hal, :gail),
    :dismiss(:hal, :bo),
  ]
  expect after_steps(mistakes, seed).status(Int(Who.ann)) == :dismissed
  expect_recovery(mistakes + steps, lost, seed)
}

fn expect_recovery(steps: [Step], lost: Who, seed: u64) {
  var tour = after_steps(steps, seed)
  tour.heal()
  (tour.loss_percent, tour.repeat_percent, tour.max_delay) = (0, 0, 0)
  tour.run(30)
  for guide in 0..guides {
    if not is_leading(tour, guide) { continue }
    for id, member in tour.handsets[guide].roll.members {
      handset = tour.handsets[Int(id)]
      expect member.report == handset.me and not member.is_missing

      // Everyone on the tour is confirmed by each guide, and a guest who has left by at least one.
      if handset.me.is_on_tour() {
        expect handset.roll.members[u64(guide)].has_confirmed
      } else if handset.me.role is :guest {
        expect not handset.is_joining()
      }
    }
  }

  for edit notices in tour.notices { notices.clear() }
  gone = tour.handsets[Int(lost)].me
  tour.isolate(Int(lost))
  tour.run(40)
  tour.replay()
  tour.run(40)
  for member in 0..size {
    if member == Int(lost) { continue }

    // Nobody pings a handset that has signed out, so the replay may be news to it.
    if not tour.handsets[member].me.is_on_tour() {
      tour.notices[member].retain(notice => notice is :missing(_) | :found(_))
    }

    alerts: List<Notice> = if is_leading(tour, member) and gone.is_on_tour() {
      [:missing(Report { ..gone, status: :suspected })]
    } else {
      []
    }

    expect tour.notices[member] == alerts
  }
}

test "once the network works, no guide who has signed out is left waiting" (
  steps: Steps,
  seed: u64,
) {
  var tour = after_steps(steps, seed)
  tour.sign_out(Int(Who.hal))
  tour.heal()
  (tour.loss_percent, tour.repeat_percent, tour.max_delay) = (0, 0, 0)
  tour.run(10)
  for guide in 0..guides {
    if is_leading(tour, guide) { continue }
    expect tour.own_lines[guide] is :alerts_off | :sign_out_confirmed(_)
  }
}

test "whatever follows an alert, only a line that says so takes it back" (steps: Steps, seed: u64) {
  alert: List<Step> = [:lose(:ann), :walk(79)]
  _ = after_steps(alert + steps, seed)
}

// People who spent a break together have heard each other's latest. All that they know of anyone
// else is that they signed out for the break.
type Party = cafe | market | harbor
type Plan = comes_back | stays_out
type Person { role: Role, party: Party, plan: Plan }
type People = List<Person> where it.size <= 6

// Each person's contact is the member before them, who has gone home.
fn after_break(people: People, seed: u64) -> Tour {
  var tour = Tour.new(2 * people.size, seed)
  for at, person in people {
    tour.isolate(2 * at)
    var known = List<Report>()
    for other_at, other in people {
      has_heard = other.party == person.party
      known.push(if has_heard { latest(other_at, other) } else { at_break(other_at, other) })
    }

    tour.handsets[2 * at + 1] = Handset.new(latest(at, person), known, seed +% u64(at))
  }

  tour
}

fn at_break(at: Int, person: Person) -> Report {
  Report { ..sample(u8(2 * at + 1), :signed_out, 1), role: person.role }
}

fn latest(at: Int, person: Person) -> Report {
  status: Status = if person.plan is :comes_back { :present } else { :signed_out }
  Report { ..at_break(at, person), status, incarnation: 3 }
}

fn expect_reunion(people: People, seed: u64) {
  var tour = after_break(people, seed)
  tour.run(100)
  handsets = List.filled_by(people.size, at => tour.handsets[2 * at + 1])
  for guide in handsets.filter(handset => handset.me.is_leading()) {
    for other in handsets.filter(handset => handset.me.id != guide.me.id) {
      if other.me.is_on_tour() {
        expect guide.roll.report_on(other.me.id) == other.me
        expect other.roll.members[guide.me.id].has_confirmed
      } else {
        expect guide.roll.report_on(other.me.id)?.status == :signed_out and not other.is_joining()
      }
    }
  }
}

test "after a break, every guide watches all who came back, whoever they held as signed out" (
  people: People,
  seed: u64,
) {
  expect_reunion(people, seed)
}

// Everyone here is confirmed at once, by a guide of their own party.
test "two parties with two guides each become one tour again" (seed: u64) {
  parties: List<Party> = [:cafe, :cafe, :market, :market]
  expect_reunion(parties.map(party => Person { role: :guide, party, plan: :comes_back }), seed)
}

// Neither pings the other, and the news on a packet is nearly all about those who have gone home.
test "a hello brings back two guides who have dismissed each other" (seed: u64) {
  var tour = Tour.new(guides, seed)
  (gail, hal) = (sample(0), Report { ..sample(1), role: :guide })
  gone = List.filled_by(248, i => sample(u8(i + 2), :signed_out))
  tour.handsets = [
    Handset.new(gail, gone + [Report { ..hal, status: :dismissed }], seed),
    Handset.new(hal, gone + [Report { ..gail, status: :dismissed }], seed),
  ]
  for guide in 0..guides {
    for guest in gone { tour.cut(guide, Int(guest.id)) }
  }

  // Each in turn takes a beat to hear of their dismissal, and another to announce a new number.
  tour.run(4)
  expect tour.status(1, seen_by: 0) == :present and tour.status(0, seen_by: 1) == :present
}
