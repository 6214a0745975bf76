// How a handset gives and follows orders about free time. It follows them whoever carries it, since
// they may yet join or guide. Only what it shows depends on that.
part of handset

// The station tells the handset the time before each beat, packet and command.
pub fn Handset.set_time(edit self, now: Moment) -> List<Notice> {
  claim keeps_beliefs(old self, self) and restarts_due_waits(old self, self)
  claim are_about_free_time_or_counts(result)

  // Free time lasts until its end, and no longer.
  claim @free_time.is_on
    == (old @free_time.is_on and @free_time.order?.ends_at is some(end) and now < end)
  claim @free_time.order == old @free_time.order and @free_time.now == now
  claim @free_time.has_run == old @free_time.has_run
  claim tells_of_ending(result, old @free_time, self)

  was_on = @free_time.is_on
  @free_time.set_time(now)
  if was_on and not @free_time.is_on { @end_free_time() } else { [] }
}

// `length` is none if the user typed a bad one, or none at all.
pub fn Handset.give_free_time(edit self, length: Length?) -> List<Notice> {
  claim @free_time == old @free_time
    or (@me.role is :guide
      and @me.status is :present
      and length is some(given)
      and @free_time.order?.ends_at == (old @free_time).now + given)

  // An extension says when its free time began, and a new one doesn't pass for an extension.
  claim if @free_time != old @free_time {
    @free_time.order?.unbroken_since
      == if old @free_time.is_on { (old @free_time).order?.began_at() } else { none }
  }

  // There's a lookout for everyone whom the giver goes on seeking, at the number that they have.
  claim if @free_time != old @free_time and @free_time.is_on {
    every _, member in @roll.members {
      if member.report.status is :suspected and not is_excused(member, self) {
        sought_number(member.excuse.lookout) >= member.report.incarnation
      }
    }
  }

  if not @me.is_leading() { return [:guides_only] }
  if length is none { return [:bad_length] }
  notices = @follow(@free_time.next_order(@me, length))
  @roll.post_lookouts()
  notices
}

pub fn Handset.gather(edit self) -> List<Notice> {
  claim @free_time == old @free_time
    or (@me.role is :guide and @me.status is :present and not @free_time.is_on)

  if not @me.is_leading() { return [:guides_only] }
  if not @free_time.is_on { return [:no_free_time] }
  @follow(@free_time.next_order(@me, length: none))
}

// Returns a message for everyone on the tour. Any packet carries the latest order, but people
// wander off sooner than it would get round by itself.
pub fn Handset.tell_everyone(self) -> List<Message> {
  @roll
    .reports_where(member => member.report.is_on_tour())
    .map(member => Message { to: member.address, body: :tell(@me) })
}

// Returns the line about the time that's left, or no line if the user has no free time.
pub fn Handset.time_left(self) -> List<Notice> {
  (some(left), some(order)) = (@free_time.time_left(), @free_time.order) else return []
  if @me.is_on_tour() { [:time_left(left, order.giver)] } else { [] }
}

// Whether the user's roll shows a member as away.
pub fn Handset.is_away(self, member: Member) -> Bool {
  @me.is_leading() and member.is_away(@free_time.is_on)
}

fn Handset.follow(edit self, order: Order) -> List<Notice> {
  claim keeps_beliefs(old self, self) and restarts_due_waits(old self, self)
  claim are_about_free_time_or_counts(result)
  claim every notice in result {
    if notice is :counted(here, total) { here == 0 and total == 0 }
  }

  claim has_heard(order, old @free_time, @free_time)
  claim tells_of_ending(result, old @free_time, self)

  (was_on, is_extension) = (@free_time.is_on, @free_time.is_extended_by(order))
  if not @free_time.hear(order) { return [] }
  if was_on and not @free_time.is_on { return @end_free_time() }
  if @free_time.is_on and not was_on and not is_extension { @roll.begin_free_time() }
  @time_left()
}

fn Handset.end_free_time(edit self) -> List<Notice> {
  @roll.end_free_time()
  if not @me.is_on_tour() { return [] }
  match @me.role {
    :guest => [:go_back]
    :guide => [Notice.free_time_over] + @count_heads()
  }
}
