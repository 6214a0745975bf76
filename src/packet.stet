// What handsets say to one another. Each packet is one datagram.
import addr
import bytes { Bytes }
import ./report { Report }

// An answer repeats the ticket of the call that it answers.
pub type Ticket = u64

// One handset's attempt to reach another.
pub data Call { ticket: Ticket, caller: Report, callee: Report }

pub type Body =
  | ping(Call)  // Are you there?
  | ack(Call)   // I am.

pub data Packet is Bytes { sender: Report, body: Body }

// Returns every report that the packet carries.
pub fn Packet.reports(self) -> List<Report> {
  match @body {
    :ping(call) | :ack(call) => [@sender, call.caller, call.callee]
  }
}

// Something to say, and where to send it.
pub data Message { to: addr.Endpoint, body: Body }
