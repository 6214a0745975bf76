// The loop that connects a handset to its radio, its disk and its user. It's the only task that
// touches the handset.
import addr
import error
import tasks
import server/saved_state
import ./handset { Handset, Reaction }
import ./keyboard { Command, Keyboard }
import ./marks { Marks }
import ./member { Member }
import ./notice { Notice, label }
import ./packet { Answer, Body, Message }
import ./radio { Radio }
import ./saver
import ./screen

pub data Station {
  handset: Handset,
  radio: Radio,
  keyboard: Keyboard = Keyboard.new(),
  beat: Duration,
  contacts: List<addr.Endpoint>,  // who to say hello to

  // The marks that were last offered to the disk. They have everyone who has been missing, and any
  // free time that has been on, since the screen was last up to date.
  offered: Marks,
}

// Runs until it's canceled.
pub fn Station.run(edit self) {
  // The handset only hears what the radio has checked, and only speaks through `carry_out`.
  claim before Handset.receive(_, packet) { last Radio.read returned checked and checked == packet }
  claim never uses Radio.send except [Station.carry_out]

  // No disk or screen can hold up the handset. Even a read of the store waits for a write.
  claim never uses Stdout
  claim never uses files
  claim never uses saved_state.Store

  screen.show([@handset.own_status().text()])
  @carry_out(Reaction { notices: @handset.returns_among(@offered.missing) })
  @keep_time()
  @carry_out(Reaction { notices: @handset.time_left() })
  while not tasks.is_canceled() {
    @keep_time()
    @take_beat()

    // Beats that were missed, as while the handset slept, aren't made up. So the others always get
    // their full time to answer.
    next_beat = Clock.monotonic() + @beat
    while Clock.monotonic() < next_beat and not tasks.is_canceled() { @listen_until(next_beat) }
  }
}

// Tells the handset the time. Showing an ending may wait for the disk, so then it's told again.
fn Station.keep_time(edit self) {
  loop {
    notices = @handset.set_time(Clock.now())
    if notices.is_empty() { return }
    @carry_out(Reaction { notices })
  }
}

fn Station.take_beat(edit self) {
  // No alert is dropped on its way to the screen.
  claim Station.carry_out called
  claim before Station.carry_out(_, given) {
    last Handset.beat returned made
      and given.notices == made.notices
      and made.messages.is_prefix_of(given.messages)
  }

  var reaction = @handset.beat()
  reaction.messages.append(@handset.hellos(@contacts))
  @carry_out(reaction)
}

fn Station.listen_until(edit self, deadline: MonotonicTime) {
  // Free time may end between two beats.
  limit = min(deadline - Clock.monotonic(), @handset.free_time.time_left() else forever)
  (heard, input) =
    tasks.race(() => tasks.limit_waits(limit, () => @radio.wait()), () => @keyboard.wait())
  @keep_time()
  match heard {
    :datagrams(datagrams) => @take_datagrams(datagrams)
    :socket_failed => fail error.other("the socket failed")
  }

  for command in @keyboard.commands(input) { @obey(command) }
}

// They share one save, or a sluggish disk would leave the handset further and further behind.
fn Station.take_datagrams(edit self, datagrams: [List<u8>]) {
  var all = Reaction {}
  for datagram in datagrams {
    packet = @radio.read(datagram) else continue
    reaction = @handset.receive(packet)
    all.notices.extend(reaction.notices)
    all.messages.extend(reaction.messages)
  }

  @carry_out(all)
}

fn Station.obey(edit self, command: Command?) {
  @keep_time()
  last_order = @handset.free_time.order
  notices: List<Notice> = match command {
    some(:leave) => [@handset.sign_out()]
    some(:join) => [@handset.rejoin()] + @handset.time_left()
    some(:free(length)) => @handset.give_free_time(length)
    some(:gather) => @handset.gather()
    some(:count) => @handset.count_heads()
    some(:dismiss(who)) => @handset.dismiss(who)
    some(:roll) => return print_roll(@handset)
    none =>
      return screen.show(["the commands are roll, leave, join, free, gather, count and dismiss"])
  }

  is_new_order = @handset.free_time.order != last_order
  @carry_out(Reaction {
    notices,
    messages: if is_new_order { @handset.tell_everyone() } else { [] },
  })
}

// Listings are left out on a screen that's far behind, or they could pile up without end.
fn print_roll(handset: Handset) {
  var lines: List<LogLine> = ["roll: {handset.roll.members.size} besides you"]
  if screen.is_far_behind() {
    lines.push("roll: cut short, since the screen had fallen behind")
  } else {
    members = handset.roll.members.values().sorted_by(member => member.report.name[..])
    for member in members {
      lines.push("roll: {standing(member, handset)} {label(member.report)}")
    }
  }

  screen.show(lines + handset.time_left().map(notice => notice.text()))
}

fn standing(member: Member, handset: Handset) -> LogLine {
  if member.is_missing { return "missing" }
  if handset.is_away(member) { return "away" }
  match member.report.status {
    :present => "present"
    :suspected => "suspected"
    :signed_out | :dismissed => "signed_out"
  }
}

// Whether the marks are the handset's own, with all that `owed` has whose end may not have been
// printed yet.
spec fn is_safe_to_save(marks: Marks, handset: Handset, owed: Marks, is_printed: Bool) -> Bool {
  marks.missing.has_all(handset.roll.missing())
    and (is_printed or marks.missing.has_all(owed.missing))
    and marks.free_time.is_on
      == (handset.free_time.is_on or (owed.free_time.is_on and not is_printed))
    and marks.free_time.order == handset.free_time.order
    and marks.free_time.may_be_lost == handset.roll.may_be_lost()
    and marks.free_time.lookouts == handset.roll.lookouts()
}

fn Station.carry_out(edit self, reaction: Reaction) {
  // The whole roll is offered to the disk before anything is shown or sent.
  claim before saver.remember(reports, _) { reports == (old @handset).reports() }
  claim before Radio.send(_, _, _) { saver.remember called }
  claim before screen.show(_) { saver.remember called }

  // So are the marks. Nobody's `missing` is left out, and free time isn't saved as over, until
  // every line has been printed.
  claim before saver.remember(_, marks) {
    is_safe_to_save(marks, old @handset, old @offered, screen.is_up_to_date returned true)
  }

  claim if succeeds {
    is_safe_to_save(@offered, old @handset, old @offered, screen.is_up_to_date returned true)
  }

  // The handset only gives its word that it holds something if a restart wouldn't take that back.
  claim before Radio.send(_, _, packet) {
    if packet.body is :ack(answer) and answer.is_vouched_for {
      saver.has_saved(answer.call) returned true
    }
  }

  // The screen is given each notice's line, in order, and there's one packet for each message.
  claim before screen.is_up_to_date() { screen.show returned _ }
  claim before screen.show(lines) { lines == reaction.notices.map(notice => notice.text()) }
  claim if succeeds {
    screen.show.calls.size == 1 and Radio.send.calls.size == reaction.messages.size
  }

  // Saving first keeps a restart from taking back what the handset says. But a `missing` or a free
  // time only leaves the disk once its end has been printed, or a crash could swallow that line.
  marks = @handset.marks()
  @save(marks.still_owing(@offered))
  screen.show(reaction.notices.map(notice => notice.text()))
  if screen.is_up_to_date() and @offered != marks { @save(marks) }
  for message in reaction.messages { @send(message) }
}

fn Station.save(edit self, take marks: Marks) {
  saver.remember(@handset.reports(), marks)
  @offered = marks
}

fn Station.send(edit self, message: Message) {
  @radio.send(message.to, @handset.packet(vouching_only_if_saved(message.body)))
}

// A save may be late or may have failed. The answer still goes out, so that nobody is suspected
// over a disk, but it confirms nothing, and so the caller keeps trying.
fn vouching_only_if_saved(body: Body) -> Body {
  claim result == body or (body is :ack(made) and result is :ack(sent) and sent.call == made.call)

  :ack(answer) = body else return body
  is_saved = saver.has_saved(answer.call)
  :ack(Answer { ..answer, is_vouched_for: answer.is_vouched_for and is_saved })
}
