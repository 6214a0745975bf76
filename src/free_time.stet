// The guides' orders, and whether they make it free time.
import bytes { Bytes }
import ./lookout { Lookout }
import ./report { Id, Report }

pub type Length = Duration where 1s <= it <= 240m

// A guide's `free`, or with no end, their `gather`. The end is a time of day and not a length, so a
// packet that's late can't move it.
pub data Order is Bytes {
  giver: Report,
  given_at: Moment,
  ends_at: Moment?,
  unbroken_since: Moment? = none,  // for an extension, when the first `free` of its run was given
}

// Every handset ranks orders this way, so all settle on the same one.
pub fn Order.supersedes(self, held: Order?) -> Bool {
  other = held else return true
  if @given_at != other.given_at { @given_at > other.given_at } else { @giver.id > other.giver.id }
}

pub fn Order.began_at(self) -> Moment { @unbroken_since else @given_at }

fn Order.gives_time_at(self, now: Moment) -> Bool { @ends_at is some(end) and now < end }

// What a restart keeps. `is_on` stays true on the disk until the ending has been shown.
pub data SavedFreeTime is Bytes {
  order: Order? = none,
  is_on: Bool = false,
  may_be_lost: Set<Id> = Set(),  // the suspects whom it doesn't excuse
  lookouts: List<Lookout> = [],
}

// The latest order is kept after its end, so that no earlier one can be taken for news.
pub type FreeTime {
  pub readonly order: Order?,
  pub readonly is_on: Bool,
  pub readonly now: Moment = Moment.epoch(),  // the time that the handset was last told

  // Whether the order's free time has been on at any time since the handset started.
  pub readonly has_run: Bool,
}

pub spec fn is_later(order: Order, held: Order?) -> Bool {
  other = held else return true
  order.given_at > other.given_at
    or (order.given_at == other.given_at and order.giver.id > other.giver.id)
}

// Without a later order, the end stays where it is, and what has ended stays so.
pub spec fn never_goes_back(was: FreeTime, now: FreeTime) -> Bool {
  (now.order == was.order and (was.is_on or not now.is_on))
    or (now.order is some(order) and is_later(order, was.order))
}

// A later order is taken as it was given, and any other changes nothing.
pub spec fn has_heard(heard: Order?, was: FreeTime, now: FreeTime) -> Bool {
  if heard is some(order) and is_later(order, was.order) {
    now.order == order
      and now.is_on == (order.ends_at is some(end) and was.now < end)
      and now.has_run == (now.is_on or is_unbroken(was, order))
  } else {
    now == was
  }
}

// Whether an order's free time began before the end of one that the handset has had.
pub spec fn is_unbroken(was: FreeTime, order: Order) -> Bool {
  was.has_run
    and was.order?.ends_at is some(end)
    and (order.unbroken_since else order.given_at) < end
}

// Of any two guides' orders, exactly one wins.
pub proof fn one_order_wins(a: Order, b: Order) {
  claim if a.giver.id != b.giver.id { a.supersedes(b) != b.supersedes(a) }
}

pub fn FreeTime.new(saved: SavedFreeTime) -> FreeTime {
  FreeTime { order: saved.order, is_on: saved.is_on, has_run: saved.is_on }
}

// What has ended stays so, even if the clock is set back.
pub fn FreeTime.set_time(edit self, now: Moment) {
  @now = now
  @is_on = @is_on and @order is some(order) and order.gives_time_at(now)
}

// A handset may only hear of an extension after the end that it holds, and may have missed others.
pub fn FreeTime.is_extended_by(self, order: Order) -> Bool {
  @has_run and @order?.ends_at is some(end) and order.began_at() < end
}

// Takes in an order, or returns false if it's a repeat or is out of date.
pub fn FreeTime.hear(edit self, order: Order) -> Bool {
  if not order.supersedes(@order) { return false }
  @is_on = order.gives_time_at(@now)
  @has_run = @is_on or @is_extended_by(order)
  @order = order
  true
}

// Returns a guide's new order. It's dated after the one that they hold, even if their clock is a
// little behind its giver's.
pub fn FreeTime.next_order(self, giver: Report, length: Length?) -> Order {
  given_at = if @order is some(held) { max(@now, held.given_at + 1us) } else { @now }
  unbroken_since: Moment? = if @is_on { @order?.began_at() } else { none }
  Order { giver, given_at, ends_at: length.map(it => @now + it), unbroken_since }
}

pub fn FreeTime.time_left(self) -> Duration? {
  if not @is_on { return none }
  (try @order?.ends_at) - @now
}
