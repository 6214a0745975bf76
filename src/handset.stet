// The protocol, as one handset follows it. Nothing here waits or reads a clock, so tests can run a
// whole tour in memory.
import ./notice { Notice }
import ./packet { Body, Call, Message, Packet }
import ./report { Report }
import ./roll { Roll }

pub type Handset { pub readonly me: Report, pub readonly roll: Roll }

// What a handset has to say, to its user and to the other handsets.
pub data Reaction { notices: List<Notice> = [], messages: List<Message> = [] }

// `known` is what the handset knew of the others when it last ran.
pub fn Handset.new(me: Report, known: [Report]) -> Handset {
  var handset = Handset { me, roll: Roll.new() }
  _ = handset.learn(known)
  handset
}

// Returns this handset's report and all the others', which is what it has to save.
pub fn Handset.reports(self) -> List<Report> { [@me] + @roll.reports() }

pub fn Handset.receive(edit self, packet: Packet) -> Reaction {
  // This comes first, so that the reply to a suspicion already has the number that clears it.
  notices = @learn(packet.reports())
  Reaction { notices, messages: @replies_to(packet) }
}

fn Handset.learn(edit self, reports: [Report]) -> List<Notice> {
  var notices = List<Notice>()
  for report in reports {
    if report.id == @me.id {
      @me = @me.correcting(report)
    } else {
      @roll.hear(report, edit notices)
    }
  }

  notices
}

fn Handset.replies_to(self, packet: Packet) -> List<Message> {
  match packet.body {
    // A ping for someone else may be for the last handset that had this address.
    :ping(call) if call.callee.id == @me.id => [
      Message { to: packet.sender.address, body: :ack(@answer(call)) },
    ]
    :ping(_) | :ack(_) => []
  }
}

// The caller is told what's believed of them, in case they're suspected and don't know it.
fn Handset.answer(self, call: Call) -> Call {
  Call { ..call, caller: @roll.report_on(call.caller.id) else call.caller, callee: @me }
}

pub fn Handset.packet(self, body: Body) -> Packet { Packet { sender: @me, body } }
