// The terms that the handset's claims use. They give the waits as plain numbers, so that a
// slip in one of the code's constants breaks a proof.
part of handset

// ## Restarts

// Whether the reports are about different people, who aren't the handset's own user or too many.
pub spec fn fits_on_roll(reports: [Report], own_id: Id) -> Bool {
  reports.size <= max_others and every j in 0..reports.size {
    reports[j].id != own_id and every i in 0..j { reports[i].id != reports[j].id }
  }
}

// ## Joining and signing out

// Whether the user is a guide who has signed out, and knows of no other who is still on the tour.
// Nobody else may be told that they're signed out without a confirmation.
pub spec fn is_last_guide_out(handset: Handset) -> Bool {
  handset.me.role is :guide
    and handset.me.status is :signed_out
    and every _, member in handset.roll.members {
      member.report.role is :guest or is_out(member.report)
    }
}

pub spec fn has_to_hand_over(handset: Handset) -> Bool {
  handset.me.role is :guide and handset.me.status is :signed_out and not is_last_guide_out(handset)
}

// Whether a guide has vouched for every entry that the user had to hand over, but their own.
pub spec fn has_handed_over(handover: Handover, guide: Id) -> Bool {
  every entry in handover.entries {
    entry.report.id == guide or has_vouched(handover, guide, entry)
  }
}

// Whether a signed-out guide has her whole roll to hand over, and nobody has vouched for any of it.
pub spec fn begins_handover(handset: Handset) -> Bool {
  handset.handover.saved_by.size == 0
    and if handset.me.role is :guide and handset.me.status is :signed_out {
      every _, member in handset.roll.members {
        handset.handover.entries.has(Entry { report: member.report, lookout: member.lookout() })
      }
    } else {
      handset.handover.entries.size == 0
    }
}

// Whether a guide has only come to vouch for an entry by an answer in this packet.
pub spec fn is_only_vouched_by(packet: Packet, was: Handover, now: Handover) -> Bool {
  every guide, saved in now.saved_by {
    every entry in saved {
      has_vouched(was, guide, entry)
        or (packet.body is :ack(answer) | :relay(answer) and vouches_for(answer, guide, entry))
    }
  }
}

pub spec fn says_signed_out(notices: [Notice]) -> Bool {
  any notice in notices { notice is :sign_out_confirmed(_) | :alerts_off }
}

// Whether the packet has a guide's word that they hold the handset's own report, as it is now.
// The guide has to be on the tour, and to have been when they gave it.
pub spec fn is_receipt(packet: Packet, handset: Handset, guide: Report) -> Bool {
  packet.body is :ack(answer) | :relay(answer)
    and answer.is_vouched_for
    and answer.call.caller == handset.me
    and answer.call.callee == guide
    and guide.role is :guide
    and not is_out(guide)
    and handset.roll.members.get(guide.id) is some(member)
    and member.report.role is :guide
    and not is_out(member.report)
}

// Whether only a guide's receipt has stopped the handset from trying that guide.
pub spec fn is_only_confirmed_by(packet: Packet, was: Roll, handset: Handset) -> Bool {
  every id, now in handset.roll.members {
    if now.has_confirmed and was.members.get(id)?.has_confirmed != true {
      packet.body is :ack(answer) | :relay(answer)
        and answer.call.callee.id == id
        and is_receipt(packet, handset, answer.call.callee)
    }
  }
}

// Whether each confirmation is a guide's word that they hold that very report, number and all. So
// no confirmation of an earlier one will do. A guide's sign-out also needs their word for each of
// her entries, unless no other guide is left.
pub spec fn confirms_only_on_receipt(notices: [Notice], packet: Packet, handset: Handset) -> Bool {
  every notice in notices {
    match notice {
      :sign_out_confirmed(guide) => handset.me.status is :signed_out
        and is_receipt(packet, handset, guide)
        and has_handed_over(handset.handover, guide.id)
      :join_confirmed(guide) => handset.me.status is :present and is_receipt(packet, handset, guide)
      :alerts_off => is_last_guide_out(handset)
      else => true
    }
  }
}

// Whether a guide's first word of a sign-out is shown, once they've saved what was handed over.
pub spec fn shows_first_receipt(
  notices: [Notice],
  packet: Packet,
  was: Roll,
  now: Handset,
) -> Bool {
  if packet.body is :ack(answer) | :relay(answer)
      and now.me.status is :signed_out
      and is_receipt(packet, now, answer.call.callee)
      and has_handed_over(now.handover, answer.call.callee.id)
      and was.members.get(answer.call.callee.id) is some(guide)
      and not guide.has_confirmed {
    notices.has(:sign_out_confirmed(answer.call.callee))
  }
}

// Whether a guide's wait lasts until they're told that it's over, which is as soon as no other
// guide is left. They aren't told that twice.
pub spec fn waits_until_told(notices: [Notice], was: Handset, now: Handset) -> Bool {
  now.is_handing_over == (was.is_handing_over and not says_signed_out(notices))
    and (not now.is_handing_over or not is_last_guide_out(now))
    and (was.is_handing_over or not notices.has(:alerts_off))
}

// ## Free time

pub spec fn is_excused(member: Member, handset: Handset) -> Bool {
  handset.free_time.is_on
    and not member.excuse.may_be_lost
    and not member.is_missing
    and not is_looked_out_for(member)
}

// When free time begins, it leaves out just those who were already suspected. An extension changes
// nothing, even if it's heard late, and at no other time is anyone left out.
pub spec fn leaves_out_earlier_suspects(was: Handset, now: Handset) -> Bool {
  begins = now.free_time.is_on
    and not was.free_time.is_on
    and now.free_time.order is some(order)
    and not is_unbroken(was.free_time, order)
  if not begins { return keeps_may_be_lost(was.roll, now.roll) }
  every id, after in now.roll.members {
    if was.roll.members.get(id) is some(before) and before.report.status is :suspected {
      after.excuse.may_be_lost or may_end_search(before.report, after.report)
    } else {
      not after.excuse.may_be_lost
    }
  }
}

// Whether an ending is shown just when free time has ended for someone on the tour.
pub spec fn tells_of_ending(notices: [Notice], was: FreeTime, now: Handset) -> Bool {
  is_due = was.is_on and not now.free_time.is_on and now.me.status is :present
  notices.has(:go_back) == (is_due and now.me.role is :guest)
    and notices.has(:free_time_over) == (is_due and now.me.role is :guide)
    and notices.has(:counting) == (is_due and now.me.role is :guide)
}

// Whether the wait for an alert has started again for just those whose reports have changed, and
// the excused suspects who are excused no longer.
pub spec fn restarts_due_waits(was: Handset, now: Handset) -> Bool {
  every id, before in was.roll.members {
    is_away = before.report.status is :suspected and is_excused(before, was)
    is_called_back = is_away and not now.free_time.is_on
    now.roll.members.get(id) is some(after)
      and after.age
        == (if after.report == before.report and (not is_away or is_excused(after, now)) {
          before.age
        } else {
          0
        })
      and (after.report != before.report
        or after.excuse.was_away == (before.excuse.was_away or is_called_back))
  }
}

// Whether all that's believed about each member is as it was, apart from excuses and waits.
pub spec fn keeps_beliefs(was: Handset, now: Handset) -> Bool {
  now.me == was.me
    and now.turns == was.turns
    and now.roll.members.size == was.roll.members.size
    and (every id, _ in now.roll.members { was.roll.members.has(id) })
    and every id, before in was.roll.members {
      now.roll.members.get(id) is some(after)
        and only_excuse_and_age_differ(before, after)
        and after.excuse.lookout == before.excuse.lookout
    }
}

pub spec fn are_about_free_time_or_counts(notices: [Notice]) -> Bool {
  every notice in notices {
    notice is :time_left(_, _)
      | :free_time_over
      | :go_back
      | :counting
      | :counted(_, _)
      | :not_here(_)
  }
}

// ## Counting heads

// Whether a member has answered with a count's ticket, in this packet or before it.
spec fn has_answered(id: Id, under_way: HeadCount?, packet: Packet?) -> Bool {
  count = under_way else return false
  count.here.has(id)
    or (packet is some(heard)
      and heard.body is :ack(answer) | :relay(answer)
      and answer.call.callee.id == id
      and answer.call.ticket == count.ticket)
}

// Whether all who are held to be here have answered this very count.
pub spec fn holds_only_answers(was: HeadCount?, packet: Packet?, now: HeadCount?) -> Bool {
  count = now else return true
  every id in count.here {
    was?.ticket == count.ticket and has_answered(id, was, packet)
  }
}

// Whether a total comes with a line for everyone on the tour who hasn't answered.
pub spec fn names_the_rest(
  notices: [Notice],
  was: HeadCount?,
  packet: Packet?,
  roll: Roll,
) -> Bool {
  (every notice in notices { notice is not :counted(_, _) }) or every id, member in roll.members {
    is_out(member.report) or has_answered(id, was, packet) or notices.has(:not_here(member.report))
  }
}

// ## Dismissals

pub spec fn is_match(member: Report, who: Str) -> Bool {
  member.status is :suspected and is_named(member, who)
}

pub spec fn is_unambiguous(who: Str, roll: Roll) -> Bool {
  every _, a in roll.members {
    every _, b in roll.members {
      if is_match(a.report, who) and is_match(b.report, who) {
        a.report.name == b.report.name and a.report.address == b.report.address
      }
    }
  }
}

// ## When a packet arrives

pub spec fn has_taken_in(handset: Handset, heard: Report) -> Bool {
  if heard.id == handset.me.id {
    heard.status is not :suspected | :dismissed
      or heard.incarnation == max_incarnation
      or handset.me.incarnation > heard.incarnation
  } else if handset.roll.members.get(heard.id) is some(member) {
    member.report.incarnation > heard.incarnation
      or (member.report.incarnation == heard.incarnation
        and not (heard.status is :suspected and member.report.status is :present)
        and (heard.status is not :dismissed or is_out(member.report)))
  } else {
    handset.roll.members.size == max_others
  }
}

spec fn are_about_others(notices: [Notice]) -> Bool {
  every notice in notices {
    notice is :joined(_) | :signed_out(_) | :found(_) | :roll_is_full
  }
}

// A line that says someone is here repeats a report that was heard. `found` is only about someone
// who was missing, and neither it nor `joined` is shown for a number that the roll already had.
pub spec fn is_true_of_others(notice: Notice, was: Roll, heard: [Report]) -> Bool {
  match notice {
    :found(guest) => heard.has(guest)
      and guest.status is :present
      and was.members.get(guest.id) is some(before)
      and before.is_missing
      and guest.incarnation > before.report.incarnation
    :joined(guest) | :signed_out(guest) => heard.has(guest)
      and is_out(guest) == (notice is :signed_out(_))
      and if was.members.get(guest.id) is some(before) {
        guest.incarnation > before.report.incarnation
          or (guest.incarnation == before.report.incarnation
            and guest.status is :dismissed
            and not is_out(before.report))
      }
    else => true
  }
}

// Whether everyone who is no longer marked missing is shown as found, or as signed out.
pub spec fn tells_of_returns(notices: [Notice], was: Roll, now: Roll) -> Bool {
  every id, before in was.members {
    if before.is_missing and now.members.get(id) is some(after) and not after.is_missing {
      any notice in notices {
        notice is :found(guest) | :signed_out(guest) and guest.id == id
      }
    }
  }
}

pub fn answers_probe(packet: Packet, member: Member) -> Bool {
  packet.body is :ack(answer) | :relay(answer)
    and answer.call.callee.id == member.report.id
    and member.probe?.ticket == answer.call.ticket
}

// ## On each beat

// Whether the next beat is at least the 60th of a suspicion that this run hasn't alerted about, and
// that free time doesn't excuse. For someone who was away, it has to be the 61st since that ended.
pub spec fn is_overdue(member: Member, handset: Handset) -> Bool {
  member.report.status is :suspected
    and member.age + 1 >= (if member.excuse.was_away { 61 } else { 60 })
    and not member.is_alerted
    and not is_excused(member, handset)
}

// The most beats that can pass before a silent member is suspected. A probe takes 4 beats, and may
// have to wait for the rest of this lap and all of the next.
pub spec fn beats_until_suspected(handset: Handset, id: Id) -> Int {
  if handset.roll.members.get(id)?.probe is some(probe) { return max(4 - probe.age, 1) }
  next_lap = if handset.turns.has(id) { 0 } else { handset.roll.members.size }
  handset.turns.size + next_lap + 4
}

spec fn only_starts_probes(was: Roll, now: Roll) -> Bool {
  now.members.size == was.members.size and every id, before in was.members {
    now.members.get(id) is some(after)
      and only_probe_differs(before, after)
      and (before.probe is none or after.probe == before.probe)
  }
}

pub spec fn is_own_call(message: Message, handset: Handset) -> Bool {
  message.body is :ping(call) | :ask(call)
    and call.caller == handset.me
    and handset.roll.members.get(call.callee.id)?.report == call.callee
}

// Everyone with a probe under way is pinged. A guide also pings each suspect who isn't overdue, and
// asks each present neighbor whose turn it is. A guest passes the search on, once in any 10 beats.
pub spec fn makes_due_calls(handset: Handset, messages: [Message]) -> Bool {
  every _, member in handset.roll.members { makes_calls_due_to(member, handset, messages) }
}

spec fn makes_calls_due_to(member: Member, handset: Handset, messages: [Message]) -> Bool {
  is_searched_for = handset.me.role is :guide
    and handset.me.status is :present
    and member.report.status is :suspected
    and member.age < 60
  (member.probe is none or pings(member, messages))
    and (not is_searched_for or searches_for(member, handset.roll, messages))
    and (not is_guests_turn(handset, member) or asks_a_neighbor(member, handset.roll, messages))
}

spec fn is_guests_turn(handset: Handset, member: Member) -> Bool {
  handset.me.role is :guest
    and handset.me.status is :present
    and member.report.status is :suspected
    and member.age < 60
    and handset.me.id % 10 == member.age % 10
}

// Whether someone else on the tour is asked to try the suspect, if there is anyone else.
spec fn asks_a_neighbor(suspect: Member, roll: Roll, messages: [Message]) -> Bool {
  (every _, member in roll.members { not can_help(member.report, suspect.report.id) })
    or any message in messages {
      message.body is :ask(call)
        and call.callee == suspect.report
        and any _, member in roll.members {
          can_help(member.report, suspect.report.id) and message.to == member.report.address
        }
    }
}

spec fn pings(member: Member, messages: [Message]) -> Bool {
  any message in messages {
    message.to == member.report.address
      and message.body is :ping(call)
      and call.callee == member.report
      and member.probe?.ticket == call.ticket
  }
}

spec fn searches_for(suspect: Member, roll: Roll, messages: [Message]) -> Bool {
  (any message in messages {
    message.to == suspect.report.address
      and message.body is :ping(call)
      and call.callee == suspect.report
  })
    and every id, neighbor in roll.members {
      if neighbor.report.status is :present and id % 10 == suspect.age % 10 {
        any message in messages {
          message.to == neighbor.report.address
            and message.body is :ask(call)
            and call.callee == suspect.report
        }
      }
    }
}
