// What handsets say to one another. Each packet is one datagram.
import addr
import bytes { Bytes }
import ./free_time { Order }
import ./lookout { Lookout }
import ./report { Report }

// An answer repeats the ticket of the call that it answers.
pub type Ticket = u64

// One handset's attempt to reach another.
pub data Call { ticket: Ticket, caller: Report, callee: Report }

// `is_caller_known` is false if the callee's roll had no room for the caller, or if the callee
// hasn't been able to save the caller's report yet.
pub data Answer { call: Call, is_caller_known: Bool }

// A call goes straight there and back as a ping and an ack, or through a neighbor as an ask, a
// ping, an ack and a relay. Each leads only to the next, so no packet can go round in circles.
pub type Body =
  | hello          // I'm new here. Who is the guide?
  | tell(Report)   // This is who you asked about.
  | ask(Call)      // Please try them for me.
  | ping(Call)     // Are you there?
  | ack(Answer)    // I am.
  | relay(Answer)  // They answered me.

// With this much news, the largest packet that has no order or lookouts still fits in a datagram.
pub const max_news = 9

// `order` is the latest that the sender knows of.
pub data Packet is Bytes {
  sender: Report,
  body: Body,
  news: List<Report> = [],
  order: Order? = none,
  lookouts: List<Lookout> = [],
}

// Returns every report that the packet carries.
pub fn Packet.reports(self) -> List<Report> {
  claim every report: Report {
    result.has(report) == (report == @sender or @news.has(report) or names(@body, report))
  }

  [@sender] + @body.reports() + @news
}

spec fn names(body: Body, report: Report) -> Bool {
  body == :tell(report)
    or (body is :ask(call) | :ping(call) and (report == call.caller or report == call.callee))
    or (body is :ack(answer) | :relay(answer)
      and (report == answer.call.caller or report == answer.call.callee))
}

fn Body.reports(self) -> List<Report> {
  match self {
    :hello => []
    :tell(report) => [report]
    :ask(call) | :ping(call) => [call.caller, call.callee]
    :ack(answer) | :relay(answer) => [answer.call.caller, answer.call.callee]
  }
}

// Something to say, and where to send it.
pub data Message { to: addr.Endpoint, body: Body }
