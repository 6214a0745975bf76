// Helpers for tests that run a whole tour in memory, on a network that they can cut, and make lose,
// delay and repeat packets. Member 0 is the guide, and each other joins through the one before.
import addr
import random
import ../free_time { Length }
import ../handset { Handset, Reaction }
import ../notice { Notice }
import ../packet { Body, Packet }
import ../report { Id, Report, Role, Status }
import ../roll { Roll }
import ../sample_helpers { sample }

pub data Flight { to: Int, packet: Packet, due: Int }

pub type Tour {
  pub handsets: List<Handset>,
  pub notices: List<List<Notice>>,          // what each handset has told its user
  pub own_lines: Map<Int, Notice> = Map(),  // the last that each has said about its own user
  pub loss_percent: Int = 0,
  pub repeat_percent: Int = 0,
  pub max_delay: Int = 0,               // in beats
  pub recording: List<Flight>? = none,  // If it's set, it gets every packet that's sent.
  pub held_back: Int? = none,           // This member's packets only get as far as the recording.
  cuts: Set<(Int, Int)> = Set(),
  switched_off: Set<Int> = Set(),
  rolls_at_leave: Map<Int, Roll> = Map(),
  in_flight: List<Flight> = [],
  now: Int = 0,
  rng: random.Rng,
}

pub fn Tour.new(size: Int, seed: u64 = 0) -> Tour {
  var rng = random.new(seed)
  handsets = List.filled_by(size, i => Handset.new(sample(u8(i)), [], rng.next()))
  Tour { handsets, notices: List.filled(size, List<Notice>()), rng }
}

// Returns a tour in which everyone already knows everyone else.
pub fn under_way(size: Int, seed: u64 = 0) -> Tour {
  var tour = Tour.new(size, seed)
  everyone = List.filled_by(size, i => sample(u8(i)))
  for edit handset in tour.handsets { handset = Handset.new(handset.me, everyone, tour.rng.next()) }
  tour.run(1)
  for edit notices in tour.notices { notices.clear() }
  tour
}

pub fn Tour.status(self, of: Int, seen_by: Int = 0) -> Status? {
  @handsets[seen_by].roll.report_on(Id(of))?.status
}

// Returns who the guide has been alerted about, in order.
pub fn Tour.alerts(self, guide: Int = 0) -> List<Id> {
  @notices[guide].filter_map(notice => if notice is :missing(guest) { guest.id } else { none })
}

// Stops packets between two members, both ways.
pub fn Tour.cut(edit self, a: Int, b: Int) { @cuts.extend([(a, b), (b, a)]) }

pub fn Tour.isolate(edit self, member: Int, except: [Int] = []) {
  for other in 0..@handsets.size {
    if not except.has(other) { @cut(member, other) }
  }
}

pub fn Tour.sign_out(edit self, member: Int) {
  if @handsets[member].me.is_leading() { @rolls_at_leave[member] = @handsets[member].roll }
  notice = @handsets[member].sign_out()
  @note_own_line(member, notice)
}

pub fn Tour.rejoin(edit self, member: Int) {
  notice = @handsets[member].rejoin()
  @note_own_line(member, notice)
  @notices[member].append(@handsets[member].time_left())
}

pub fn Tour.give_free_time(edit self, member: Int, length: Length) {
  notices = @handsets[member].give_free_time(length)
  @carry_out(member, Reaction { notices, messages: @handsets[member].tell_everyone() })
}

pub fn Tour.gather(edit self, member: Int) {
  notices = @handsets[member].gather()
  @carry_out(member, Reaction { notices, messages: @handsets[member].tell_everyone() })
}

pub fn Tour.count_heads(edit self, member: Int) {
  notices = @handsets[member].count_heads()
  @carry_out(member, Reaction { notices })
}

pub fn Tour.dismiss(edit self, member: Int, other: Int) {
  notices = @handsets[member].dismiss(sample(u8(other)).name)
  @carry_out(member, Reaction { notices })
}

// In every tour, it has to be safe to switch off on reading "you are signed out".
fn Tour.note_own_line(edit self, member: Int, notice: Notice) {
  line = "{notice.text()}"
  if not line.starts_with("you are") { return }
  @own_lines[member] = notice
  if not line.starts_with("you are signed out") { return }

  me = @handsets[member].me
  if notice is :sign_out_confirmed(guide) {
    expect @handsets[Int(guide.id)].roll.members[me.id].report.incarnation >= me.incarnation
    if @rolls_at_leave.get(member) is some(hers) {
      expect_handed_over(hers, @handsets[Int(guide.id)])
    }
  } else {
    expect me.role is :guide
    expect not @handsets[member].roll.reports().any(other => other.is_leading())
  }
}

fn expect_handed_over(hers: Roll, relief: Handset) {
  for id, known in hers.members {
    if id == relief.me.id { continue }
    expect relief.roll.members.get(id) is some(held)
      and held.report.incarnation >= known.report.incarnation
      and (held.report.incarnation > known.report.incarnation
        or known.report.is_on_tour()
        or not held.report.is_on_tour())
      and (held.lookout()?.sought_at else -1) >= (known.lookout()?.sought_at else -1)
  }
}

// It stays off until `restart`.
pub fn Tour.switch_off(edit self, member: Int) { @switched_off.add(member) }

// Starts a handset again from what it would have saved.
pub fn Tour.restart(edit self, member: Int, role: Role) {
  @switched_off.swap_remove(member)
  last = @handsets[member].me
  me = Report { ..last, role, incarnation: last.incarnation + 1 }
  (known, marks) = (@handsets[member].roll.reports(), @handsets[member].marks())
  @handsets[member] = Handset.new(me, known, @rng.next(), marks)
  @note_own_line(member, @handsets[member].own_status())
  @keep_time(member)
  @notices[member].append(@handsets[member].time_left())
}

pub fn Tour.heal(edit self) { @cuts.clear() }

// Each beat takes the usual half second.
pub fn Tour.time(self) -> Moment { Moment.epoch() + 500ms * @now }

fn Tour.keep_time(edit self, member: Int) {
  notices = @handsets[member].set_time(@time())
  @carry_out(member, Reaction { notices })
}

pub fn Tour.run(edit self, beats: Int) {
  for _ in 0..beats {
    @now += 1
    for member in 0..@handsets.size {
      if @switched_off.has(member) { continue }
      @keep_time(member)
      reaction = @handsets[member].beat()
      @carry_out(member, reaction)
      contacts: List<addr.Endpoint> = if member > 0 { [sample(u8(member - 1)).address] } else { [] }
      hellos = @handsets[member].hellos(contacts)
      @carry_out(member, Reaction { messages: hellos })
    }

    @deliver_due()
  }
}

pub fn Tour.deliver(edit self, to: Int, packet: Packet) {
  if @switched_off.has(to) { return }
  reaction = @handsets[to].receive(packet)
  @carry_out(to, reaction)
}

// Returns every packet that has been sent since `recording` was set.
pub fn Tour.end_recording(edit self) -> List<Flight> {
  @recording.take() else panic("it was recording")
}

pub fn Tour.play_back(edit self, flights: [Flight]) {
  for flight in flights { @deliver(flight.to, flight.packet) }
}

// Delivers every packet again, newest first, and leaves out of the recording what that sets off.
pub fn Tour.replay(edit self) {
  old_packets = @end_recording()
  @play_back(old_packets.reversed())
  @recording = old_packets
}

fn Tour.deliver_due(edit self) {
  while @in_flight.any(flight => flight.due <= @now) {
    for flight in replace(edit @in_flight, []) {
      if flight.due <= @now { @deliver(flight.to, flight.packet) } else { @in_flight.push(flight) }
    }
  }
}

fn Tour.carry_out(edit self, member: Int, reaction: Reaction) {
  @notices[member].extend(reaction.notices)
  for notice in reaction.notices { @note_own_line(member, notice) }
  for message in reaction.messages { @send(member, Int(message.to.port) - 9000, message.body) }
}

fn Tour.send(edit self, from: Int, to: Int, body: Body) {
  if @cuts.has((from, to)) or @switched_off.has(to) or @rng.below(100) < @loss_percent { return }
  sent = @handsets[from].packet(body)
  if edit @recording is some(flights) { flights.push(Flight { to, packet: sent, due: @now }) }
  if @held_back == from { return }
  copies = if @rng.below(100) < @repeat_percent { 2 } else { 1 }
  for _ in 0..copies {
    @in_flight.push(Flight { to, packet: sent, due: @now + @rng.below(@max_delay + 1) })
  }
}
