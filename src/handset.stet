// The protocol, as one handset follows it. Nothing here waits or reads a clock, so tests can run a
// whole tour in memory. Time passes in beats, and the station calls `beat` for each. Only free time
// goes by the clock, which the station reads for it.
//
// This file has the handset's state and the rules that every method keeps. Each part has one job.
part handset_restart, handset_joining, handset_handover, handset_receive, handset_replies
part handset_beat, handset_free_time, handset_count, handset_dismissal, handset_terms

import addr
import random
import ./free_time {
  FreeTime, Length, Order, SavedFreeTime, has_heard, is_unbroken, never_goes_back,
}
import ./handover { Handover, Way, has_vouched, vouches_for }
import ./head_count { HeadCount }
import ./lookout { sought_number }
import ./marks { Marks }
import ./member {
  Member, Probe, holds_lookout, is_looked_out_for, only_excuse_and_age_differ, only_probe_differs,
}
import ./notice { Notice, is_named }
import ./packet { Answer, Body, Call, Entry, Message, Packet, Ticket, max_lookouts }
import ./report { Id, Report, Status, is_out, max_incarnation }
import ./roll {
  Roll, can_help, dismisses_nobody, hastens_no_alert, keeps_confirmations, keeps_may_be_lost,
  keeps_missing, keeps_probes, keeps_suspects_lookouts, keeps_waits, max_others, may_end_search,
  moves_forward,
}

pub type Handset {
  pub readonly me: Report,
  pub readonly roll: Roll,

  // Whether the user is a guide who has been told to wait for another to confirm their sign-out.
  pub readonly is_handing_over: Bool = false,
  pub readonly handover: Handover = Handover.new([]),  // It's empty but for a signed-out guide.
  pub readonly free_time: FreeTime,
  pub readonly count: HeadCount? = none,
  turns: List<Id> = [],  // who is still to be pinged in this lap of the roll
  rng: random.Rng,
}
  // Whatever happens, nobody drops off the roll, and only a newer number clears a suspicion or
  // undoes a sign-out or a dismissal.
  claim every method { moves_forward(old @roll, @roll) }

  // The handset's own report never changes without a higher number, and is never a suspicion or a
  // dismissal.
  claim every method { @me == old @me or @me.incarnation > old @me.incarnation }
  claim @me.status is :present | :signed_out
  claim not @roll.members.has(@me.id) and @turns.size <= @roll.members.size
  claim if @is_handing_over { @me.role is :guide and @me.status is :signed_out }

  // Only the user's own commands sign them out or bring them back.
  claim every method { @me.id == old @me.id and @me.role == old @me.role }
  claim every method except [sign_out, rejoin, announce] { @me.status == old @me.status }

  // Only a command or a packet ends a guide's wait.
  claim every method except [sign_out, rejoin, announce, receive, end_handover] {
    @is_handing_over == old @is_handing_over
  }

  // What she has to hand over is settled at `leave`, and only a packet counts any of it as saved.
  claim every method except [sign_out, rejoin, announce, begin_handover] {
    @handover.entries == old @handover.entries
  }

  claim every method except [sign_out, rejoin, announce, begin_handover, receive, add_to_handover] {
    identical(@handover, old @handover)
  }

  // Someone who is marked missing stays so until a newer number or a dismissal comes.
  claim every method { keeps_missing(old @roll, @roll) }

  // Only the command dismisses anyone, or a packet that brings the news.
  claim every method except [dismiss, receive, take_news, learn] {
    dismisses_nobody(old @roll, @roll)
  }

  // Nothing but a beat brings an alert closer, or counts one as given.
  claim every method except [beat] { hastens_no_alert(old @roll, @roll) }

  // Nothing stretches a free time or brings it back but a later order.
  claim every method { never_goes_back(old @free_time, @free_time) }
  claim every method { leaves_out_earlier_suspects(old self, self) }

  // Only a guide on the tour has a count, and only a packet adds to it.
  claim @count is none or (@me.role is :guide and @me.status is :present)
  claim every method except [receive, add_to_count] { holds_only_answers(old @count, none, @count) }

// What a handset has to say, to its user and to the other handsets.
pub data Reaction { notices: List<Notice> = [], messages: List<Message> = [] }

pub fn Handset.packet(edit self, body: Body) -> Packet {
  // The news is all from the roll, and sending it changes nothing that the handset believes.
  claim result.sender == @me and result.body == body and result.order == @free_time.order
  claim every report in result.news { @roll.report_on(report.id) == report }
  claim @me == old @me and @turns == old @turns and identical(@roll, old @roll)

  news = @roll.news(edit @rng)
  lookouts = @rng.sample(@roll.lookouts(), max_lookouts)
  Packet { sender: @me, body, news, order: @free_time.order, lookouts }
}
