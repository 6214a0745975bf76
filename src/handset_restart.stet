// What a handset saves, and how it starts from that.
part of handset

// `known` is what the handset knew of the others when it last ran.
pub fn Handset.new(me: Report, known: [Report], seed: u64, marks: Marks = Marks {}) -> Handset {
  require me.status is :present | :signed_out
  claim every id, member in result.roll.members {
    member.age == 0
      and not member.is_alerted
      and not member.has_confirmed
      and member.is_missing == (marks.missing.has(id) and member.report.status is :suspected)
  }

  // The roll has just what it was given, so it has every suspicion and sign-out.
  claim if fits_on_roll(known, me.id) {
    result.me == me and every report in known { result.roll.report_on(report.id) == report }
  }

  claim every _, member in result.roll.members { known.has(member.report) }
  claim result.is_handing_over == has_to_hand_over(result) and begins_handover(result)

  // A restart keeps the end of free time, and who is excused.
  claim result.free_time.order == marks.free_time.order
    and result.free_time.is_on == marks.free_time.is_on
  claim result.free_time.has_run == marks.free_time.is_on
  claim every id, member in result.roll.members {
    member.excuse.may_be_lost
      == (marks.free_time.may_be_lost.has(id) and member.report.status is :suspected)
  }

  claim every saved in marks.free_time.lookouts {
    if result.roll.members.get(saved.id) is some(member) { holds_lookout(member, saved) }
  }

  var handset = Handset {
    me,
    roll: Roll.new(),
    free_time: FreeTime.new(marks.free_time),
    rng: random.new(seed),
  }

  _ = handset.learn(known)
  prove every _, member in handset.roll.members { not member.is_alerted }
  prove if fits_on_roll(known, me.id) {
    every report in known { handset.roll.report_on(report.id) == report }
  }

  handset.roll.recall_alerts(marks.missing)
  handset.roll.recall_may_be_lost(marks.free_time.may_be_lost)
  handset.roll.hear_lookouts(marks.free_time.lookouts, is_free_time: false)
  prove if fits_on_roll(known, me.id) {
    every report in known { handset.roll.report_on(report.id) == report }
  }

  upgrade_old_folder(edit handset.roll, marks.free_time, me.id)
  handset.begin_handover()
  handset.is_handing_over = handset.own_status() is :handing_over
  handset
}

// A folder from before lookouts has none, even if its user was seeking someone at their `free`.
fn upgrade_old_folder(edit roll: Roll, saved: SavedFreeTime, own_id: Id) {
  is_giver = saved.is_on and saved.order?.giver.id == own_id
  if is_giver and saved.lookouts.is_empty() { roll.post_lookouts() }
}

// Returns a notice for each of `missing` who is back or has signed out. A handset that stopped just
// after it saved such news may not have shown it.
pub fn Handset.returns_among(self, missing: Set<Id>) -> List<Notice> {
  claim every id, member in @roll.members {
    if missing.has(id) and member.report.status is not :suspected {
      result.has(:found(member.report)) or result.has(:signed_out(member.report))
    }
  }

  claim every notice in result {
    notice is :found(guest) | :signed_out(guest)
      and missing.has(guest.id)
      and @roll.report_on(guest.id) == guest
      and if notice is :found(_) { guest.status is :present } else { is_out(guest) }
  }

  @roll
    .reports_where(
      member => missing.has(member.report.id) and member.report.status is not :suspected
    )
    .map(guest => if guest.is_on_tour() { Notice.found(guest) } else { Notice.signed_out(guest) })
}

// Returns this handset's report and all the others'. It has to save those, and its marks.
pub fn Handset.reports(self) -> List<Report> {
  claim result.size >= 1 and result[0] == @me and fits_on_roll(result[1..], @me.id)
  claim every _, member in @roll.members { result[1..].has(member.report) }
  claim every report in result { report == @me or @roll.report_on(report.id) == report }

  [@me] + @roll.reports()
}

pub fn Handset.marks(self) -> Marks {
  Marks {
    missing: @roll.missing(),
    free_time: SavedFreeTime {
      order: @free_time.order,
      is_on: @free_time.is_on,
      may_be_lost: @roll.may_be_lost(),
      lookouts: @roll.lookouts(),
    },
  }
}
