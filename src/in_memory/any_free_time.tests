// The rules for free time and counts, tried on generated tours against a plain list of the orders
// that were given.
import ../notice { Notice }
import ../report { Id }
import ./tour_helpers { Tour, under_way }

type Who = gail | hal | ann | bo
type Guide = gail | hal

type Step =
  | walk(u8)
  | lose(Who)
  | heal
  | leave(Who)
  | join(Who)
  | restart(Who)
  | replay
  | free(Guide, u8)
  | gather(Guide)
  | count(Guide)

type Steps = List<Step> where it.size <= 16

// A `gather` ends as it's given.
data Given { giver: Id, end: Moment }

// What one user has been shown.
data Screen {
  latest: Int = 0,  // the last order, by its place in the list
  has_free_time: Bool = false,
  last_away: Map<Id, Moment> = Map(),
}

data Day {
  tour: Tour,
  screens: List<Screen>,
  orders: List<Given> = [],
  alerts: List<(Int, Id)> = [],
}

fn Day.new(seed: u64) -> Day {
  var tour = under_way(Who.all.size, seed)
  tour.restart(Int(Who.hal), :guide)
  (tour.loss_percent, tour.repeat_percent, tour.max_delay) = (10, 10, 2)
  tour.recording = []
  Day { tour, screens: List.filled(Who.all.size, Screen {}) }
}

fn Screen.show(edit self, notice: Notice, orders: [Given], now: Moment) {
  match notice {
    :time_left(left, giver) => {
      at = orders.find_last_where(order => order == Given { giver: giver.id, end: now + left })
        else panic("no guide gave that end")
      expect left > 0s and at >= @latest
      (@latest, @has_free_time) = (at, true)
    }
    :free_time_over | :go_back => {
      expect @has_free_time
      (@latest, @has_free_time) = (@latest + 1, false)
    }
    :missing(guest) => if @last_away.get(guest.id) is some(then) { expect now - then > 30s }
    else => {}
  }
}

fn Day.read_screens(edit self) {
  now = @tour.time()
  for at, handset in @tour.handsets {
    edit screen = @screens[at]
    for notice in @tour.notices[at] {
      screen.show(notice, @orders, now)
      if notice is :missing(guest) { @alerts.push((at, guest.id)) }
      if notice is :time_left(_, _) | :counting | :counted(_, _) { expect handset.me.is_on_tour() }
    }

    if not handset.me.is_on_tour() { screen.has_free_time = false }
    if screen.has_free_time { expect now < @orders[screen.latest].end }
    for id, member in handset.roll.members {
      if not handset.is_away(member) { continue }
      expect screen.has_free_time
      screen.last_away[id] = now
    }
  }

  for edit notices in @tour.notices { notices.clear() }
}

fn Day.walk(edit self, beats: Int) {
  for _ in 0..beats {
    @tour.run(1)
    @read_screens()
  }
}

fn Day.take_step(edit self, step: Step) {
  match step {
    :walk(beats) => @walk(Int(beats) % 80)
    :lose(who) => @tour.isolate(Int(who))
    :heal => @tour.heal()
    :leave(who) => @tour.sign_out(Int(who))
    :join(who) => @tour.rejoin(Int(who))
    :restart(who) => @tour.restart(Int(who), @tour.handsets[Int(who)].me.role)
    :replay => @tour.replay()
    :count(guide) => @tour.count_heads(Int(guide))
    :free(guide, seconds) => {
      length = 1s * (60 - Int(seconds) % 60)
      if @tour.handsets[Int(guide)].me.is_on_tour() {
        @orders.push(Given { giver: Id(Int(guide)), end: @tour.time() + length })
      }

      @tour.give_free_time(Int(guide), length)
    }
    :gather(guide) => {
      if @screens[Int(guide)].has_free_time {
        @orders.push(Given { giver: Id(Int(guide)), end: @tour.time() })
      }

      @tour.gather(Int(guide))
    }
  }

  @read_screens()
  @walk(1)
}

test "whatever happens in free time, all follow the last order, and a lost guest is reported" (
  steps: Steps,
  seed: u64,
) {
  var day = Day.new(seed)
  opening: List<Step> = [:free(:gail, 0), :lose(:ann), :walk(10)]
  for step in opening + steps { day.take_step(step) }

  day.tour.heal()
  (day.tour.loss_percent, day.tour.repeat_percent, day.tour.max_delay) = (0, 0, 0)
  for who in Who.all { day.take_step(:join(who)) }
  day.walk(30)
  last = day.orders.size - 1
  for screen in day.screens {
    expect screen.has_free_time == (day.tour.time() < day.orders[last].end)
    if screen.has_free_time { expect screen.latest == last }
  }

  day.alerts.clear()
  closing: List<Step> = [:lose(:bo), :walk(10), :restart(:gail), :count(:gail), :replay]
  for step in closing { day.take_step(step) }
  expect day.tour.handsets[0].count?.here == Set.of([Id(1), 2])
  day.walk(max((day.orders[last].end - day.tour.time()) / 500ms, 0) + 61)
  expect day.alerts.sorted() == [(0, 3), (1, 3)]
}
