// What handsets say to one another. Each packet is one datagram.
import addr
import bytes { Bytes }
import ./free_time { Order }
import ./lookout { Lookout }
import ./report { Id, Report, is_out }

// An answer repeats the ticket of the call that it answers.
pub type Ticket = u64

// What a guide who signs out knew of one member.
pub data Entry { report: Report, lookout: Lookout? }

// Whether a handset that holds this report and lookout has the entry, or newer news. A sign-out
// with the number of someone on the tour is neither, and would leave them unwatched.
pub fn Entry.is_covered_by(self, held: Report, held_lookout: Lookout?) -> Bool {
  // Without a newer number, whoever she watched is watched or dismissed, and no dismissal is lost.
  claim if result {
    held.incarnation > @report.incarnation
      or (held.incarnation == @report.incarnation
        and (is_out(@report) or held.status is not :signed_out)
        and (@report.status is not :suspected or held.status is not :present)
        and (@report.status is not :dismissed or is_out(held)))
  }

  claim if result and @lookout is some(hers) {
    held_lookout is some(his) and his.sought_at >= hers.sought_at
  }

  if @report.supersedes(held) { return false }
  if held.incarnation == @report.incarnation
      and held.status is :signed_out
      and @report.is_on_tour() {
    return false
  }

  given = @lookout else return true
  held_lookout is some(kept)
    and kept.sought_at >= given.sought_at
    and kept.cleared_at >= given.cleared_at
}

// With this many entries, the largest packet fits in a datagram once its news is left out.
pub const max_entries = 5

// One handset's attempt to reach another. Only a guide who is handing over sends entries.
pub data Call { ticket: Ticket, caller: Report, callee: Report, entries: List<Entry> = [] }

// A callee vouches for a call once it holds the caller's report and every entry, on its roll and on
// its disk. It can't if its roll has no room for one of them, or if the save isn't done yet.
pub data Answer { call: Call, is_vouched_for: Bool }

// Packets have the field under the name that it had before there were entries.
pub Answer is Bytes { is_vouched_for as "is_caller_known" }

// A call goes straight there and back as a ping and an ack, or through a neighbor as an ask, a
// ping, an ack and a relay. Each leads only to the next, so no packet can go round in circles.
pub type Body =
  | hello          // I'm new here. Who is the guide?
  | tell(Report)   // This is who you asked about.
  | ask(Call)      // Please try them for me.
  | ping(Call)     // Are you there?
  | ack(Answer)    // I am.
  | relay(Answer)  // They answered me.

// With this much news, the largest packet that has no order, lookouts or entries still fits in a
// datagram.
pub const max_news = 9

// The radio leaves out some of these, and of the news, if a packet would be too long.
pub const max_lookouts = 9

// `order` is the latest that the sender knows of.
pub data Packet is Bytes {
  sender: Report,
  body: Body,
  news: List<Report> = [],
  order: Order? = none,
  lookouts: List<Lookout> = [],
}

// Returns every report that the packet carries.
pub fn Packet.reports(self) -> List<Report> {
  claim every report: Report {
    result.has(report) == (report == @sender or @news.has(report) or names(@body, report))
  }

  [@sender] + @body.reports() + @news
}

spec fn names(body: Body, report: Report) -> Bool {
  body == :tell(report)
    or (body is :ask(call) | :ping(call) and is_in_call(call, report))
    or (body is :ack(answer) | :relay(answer) and is_in_call(answer.call, report))
}

spec fn is_in_call(call: Call, report: Report) -> Bool {
  report == call.caller
    or report == call.callee
    or any entry in call.entries { entry.report == report }
}

fn Body.reports(self) -> List<Report> {
  if self is :tell(report) { return [report] }
  call = @call() else return []
  [call.caller, call.callee] + call.entries.map(entry => entry.report)
}

// Returns the answer that the packet brings, straight or through a neighbor, to this member's call.
pub fn Packet.answer_to(self, caller: Id) -> read Answer? {
  if @body is :ack(answer) | :relay(answer) and answer.call.caller.id == caller {
    answer
  } else {
    none
  }
}

pub fn Packet.all_lookouts(self) -> List<Lookout> {
  call = @body.call() else return @lookouts
  @lookouts + call.entries.filter_map(entry => entry.lookout)
}

fn Body.call(self) -> read Call? {
  match self {
    :hello | :tell(_) => none
    :ask(call) | :ping(call) => call
    :ack(answer) | :relay(answer) => answer.call
  }
}

// Something to say, and where to send it.
pub data Message { to: addr.Endpoint, body: Body }
