// The protocol, as one handset follows it. Nothing here waits or reads a clock, so tests can run a
// whole tour in memory. Time passes in beats, and the station calls `beat` for each.
import random
import ./notice { Notice }
import ./packet { Answer, Body, Call, Message, Packet }
import ./report { Id, Report }
import ./roll { Roll }

pub type Handset {
  pub readonly me: Report,
  pub readonly roll: Roll,
  turns: List<Id> = [],  // who is still to be pinged in this lap of the roll
  rng: random.Rng,
}

// What a handset has to say, to its user and to the other handsets.
pub data Reaction { notices: List<Notice> = [], messages: List<Message> = [] }

// `known` is what the handset knew of the others when it last ran.
pub fn Handset.new(me: Report, known: [Report], seed: u64) -> Handset {
  var handset = Handset { me, roll: Roll.new(), rng: random.new(seed) }
  _ = handset.learn(known)
  handset
}

// Returns this handset's report and all the others', which is what it has to save.
pub fn Handset.reports(self) -> List<Report> { [@me] + @roll.reports() }

// A handset says hello on each beat until a guide has it on the roll.
pub fn Handset.is_joining(self) -> Bool {
  not @roll.members.any((_, member) => member.report.role is :guide and member.knows_my_status)
}

pub fn Handset.packet(edit self, body: Body) -> Packet {
  Packet { sender: @me, body, news: @roll.news(edit @rng) }
}

// ## When a packet arrives

pub fn Handset.receive(edit self, packet: Packet) -> Reaction {
  // This comes first, so that the reply to a suspicion already has the number that clears it.
  var notices = @learn(packet.reports())
  if packet.body is :ack(answer) { @take_answer(answer, edit notices) }
  Reaction { notices, messages: @replies_to(packet) }
}

fn Handset.learn(edit self, reports: [Report]) -> List<Notice> {
  var notices = List<Notice>()
  for report in reports {
    if report.id == @me.id {
      @me = @me.correcting(report)
    } else {
      @roll.hear(report, edit notices)
    }
  }

  notices
}

fn Handset.take_answer(edit self, answer: Answer, edit notices: List<Notice>) {
  if answer.is_caller_known and answer.call.caller == @me {
    @roll.confirm_my_status(answer.call.callee.id, edit notices)
  }
}

fn Handset.replies_to(self, packet: Packet) -> List<Message> {
  sender = packet.sender.address
  match packet.body {
    :hello => @guides().map(guide => Message { to: sender, body: :tell(guide) })

    // A ping for someone else may be for the last handset that had this address.
    :ping(call) if call.callee.id == @me.id => [Message { to: sender, body: :ack(@answer(call)) }]
    :ping(_) | :ack(_) | :tell(_) => []
  }
}

fn Handset.guides(self) -> List<Report> { @reports().filter(report => report.is_leading()) }

// The caller is told what's believed of them, in case they're suspected and don't know it.
fn Handset.answer(self, call: Call) -> Answer {
  known = @roll.report_on(call.caller.id)
  Answer {
    call: Call { ..call, caller: known else call.caller, callee: @me },
    is_caller_known: known is not none,
  }
}

// ## On each beat

pub fn Handset.beat(edit self) -> Reaction {
  @roll.beat()
  var callees =
    @roll.reports_where(member => member.report.is_leading() and not member.knows_my_status)
  if @next_turn() is some(id) and @roll.report_on(id) is some(report) { callees.push(report) }

  ticket = @rng.next()
  messages = callees.map(callee => Message {
    to: callee.address,
    body: :ping(Call { ticket, caller: @me, callee }),
  })

  Reaction { messages }
}

// Everyone gets one turn in each lap. Each lap has a new order, so that handsets that started
// together don't all ping the same member.
fn Handset.next_turn(edit self) -> Id? {
  if @turns.is_empty() {
    @turns = @roll.reports_where(member => member.report.is_on_tour()).map(report => report.id)
    @rng.shuffle(edit @turns)
  }

  @turns.pop()
}
