// A handset's list of the other members of the tour.
import random
import ./lookout { Lookout, cleared_number, sought_number }
import ./member {
  Excuse, Member, has_taken_lookouts, keeps_lookout, only_ages_probe_and_report_differ,
  only_alert_differs, only_excuse_and_age_differ, only_excuse_differs,
}
import ./notice { Notice }
import ./packet { Entry, Ticket, max_news }
import ./report { Id, Report, is_out, may_become }

// With the handset's own user, that's a tour of 250.
pub const max_others = 249

// The rest of a packet's news is old, so that a handset that missed something still catches up.
const max_fresh_news = 6

// How many neighbors a probe asks on each beat.
const probe_helpers = 3

// Nobody is ever removed, since an old packet could then bring them back.
pub type Roll { pub readonly members: Map<Id, Member> = Map() }
  claim @members.size <= max_others
  claim every id, member in @members { member.report.id == id }
  claim every method {
    moves_forward(old self, self) and keeps_lookouts(old self, self)
  }

pub spec fn moves_forward(was: Roll, now: Roll) -> Bool {
  every id, before in was.members {
    now.members.get(id) is some(after) and may_become(before.report, after.report)
  }
}

pub spec fn keeps_lookouts(was: Roll, now: Roll) -> Bool {
  every id, before in was.members {
    now.members.get(id) is some(after) and keeps_lookout(before, after)
  }
}

// No report makes a lookout, and none lifts one unless it takes the place of the suspicion.
pub spec fn keeps_suspects_lookouts(was: Roll, now: Roll) -> Bool {
  every id, before in was.members {
    now.members.get(id) is some(after)
      and sought_number(after.excuse.lookout) == sought_number(before.excuse.lookout)
      and (after.excuse.lookout == before.excuse.lookout
        or before.report.status is not :suspected
        or may_end_search(before.report, after.report))
  }
}

// Whether the wait for an alert has started again for just those whose reports have changed.
pub spec fn keeps_waits(was: Roll, now: Roll) -> Bool {
  every id, before in was.members {
    now.members.get(id) is some(after)
      and after.age == if after.report == before.report { before.age } else { 0 }
      and (after.report != before.report or after.excuse.was_away == before.excuse.was_away)
  }
}

pub spec fn may_end_search(was: Report, now: Report) -> Bool {
  now.incarnation > was.incarnation or now.status is :dismissed
}

pub spec fn keeps_missing(was: Roll, now: Roll) -> Bool {
  every id, before in was.members {
    now.members.get(id) is some(after)
      and (may_end_search(before.report, after.report)
        or ((after.is_missing or not before.is_missing)
          and (after.is_alerted or not before.is_alerted)))
  }
}

// Only a newer number or a dismissal takes away the mark `may_be_lost`, and nobody gains it.
pub spec fn keeps_may_be_lost(was: Roll, now: Roll) -> Bool {
  every id, after in now.members {
    if was.members.get(id) is some(before) and before.excuse.may_be_lost {
      after.excuse.may_be_lost or may_end_search(before.report, after.report)
    } else {
      not after.excuse.may_be_lost
    }
  }
}

pub spec fn dismisses_nobody(was: Roll, now: Roll) -> Bool {
  every id, before in was.members {
    now.members.get(id) is some(after)
      and (after.report == before.report or after.report.status is not :dismissed)
  }
}

pub spec fn keeps_probes(was: Roll, now: Roll) -> Bool {
  every id, before in was.members {
    now.members.get(id) is some(after)
      and (after.probe == before.probe or after.report != before.report)
  }
}

pub spec fn keeps_confirmations(was: Roll, now: Roll) -> Bool {
  every id, after in now.members {
    after.has_confirmed == (was.members.get(id) is some(before) and before.has_confirmed)
  }
}

pub spec fn hastens_no_alert(was: Roll, now: Roll) -> Bool {
  every id, after in now.members {
    if was.members.get(id) is some(before) {
      after.age <= before.age
        and (before.is_missing or not after.is_missing)
        and (before.is_alerted or not after.is_alerted)
    } else {
      after.age == 0 and not after.is_missing
    }
  }
}

spec fn loses_excuse(was: Member, now: Member) -> Bool {
  was.report.status is :suspected and was.is_excusable() and not now.is_excusable()
}

pub spec fn can_help(neighbor: Report, callee: Id) -> Bool {
  neighbor.id != callee and not is_out(neighbor)
}

pub fn Roll.new() -> Roll { Roll {} }

pub fn Roll.report_on(self, id: Id) -> Report? {
  claim if @members.has(id) { result == @members[id].report } else { result is none }

  @members.get(id)?.report
}

pub fn Roll.reports(self) -> List<Report> { @members.map((_, member) => member.report) }

pub fn Roll.reports_where(self, test: fn(Member) -> Bool) -> List<Report> {
  @members.filter_map((_, member) => if test(member) { member.report } else { none })
}

pub fn Roll.missing(self) -> Set<Id> {
  claim every id: Id { result.has(id) == (@members.get(id)?.is_missing == true) }

  Set.of(@reports_where(member => member.is_missing).map(report => report.id))
}

pub fn Roll.may_be_lost(self) -> Set<Id> {
  claim every id: Id {
    result.has(id) == (@members.get(id)?.excuse.may_be_lost == true)
  }

  Set.of(@reports_where(member => member.excuse.may_be_lost).map(report => report.id))
}

pub fn Roll.lookouts(self) -> List<Lookout> {
  claim every _, member in @members {
    if member.lookout() is some(lookout) { result.has(lookout) }
  }

  @members.filter_map((_, member) => member.lookout())
}

pub fn Roll.entries(self) -> List<Entry> {
  @members.map((_, member) => Entry { report: member.report, lookout: member.lookout() })
}

pub fn Roll.covers(self, entry: Entry) -> Bool {
  claim if result {
    @members.get(entry.report.id) is some(held)
      and held.report.incarnation >= entry.report.incarnation
      and entry.is_covered_by(held.report, held.lookout())
  }

  @members.get(entry.report.id) is some(held) and entry.is_covered_by(held.report, held.lookout())
}

pub fn Roll.has_guide_on_tour(self) -> Bool {
  @members.any((_, member) => member.report.is_leading())
}

// Picks the reports that ride along on a packet.
pub fn Roll.news(self, edit rng: random.Rng) -> List<Report> {
  fresh = rng.sample(@reports_where(member => member.is_news()), max_fresh_news)
  fresh + rng.sample(@reports_where(member => not member.is_news()), max_news - fresh.size)
}

// Picks neighbors to try a member. Those who were heard last are the likeliest to be in range.
pub fn Roll.helpers_for(self, callee: Id) -> List<Report> {
  claim every helper in result { can_help(helper, callee) and @report_on(helper.id) == helper }
  claim every _, member in @members {
    if can_help(member.report, callee) { result.size > 0 }
  }

  var others =
    @members.values().filter(member => member.report.id != callee and member.report.is_on_tour())
  others.sort_by(member => (member.report.status is :suspected, member.silence))
  others.first_items(probe_helpers).map(member => member.report)
}

pub fn Roll.hear(edit self, report: Report, edit notices: List<Notice>) {
  if edit @members.get(report.id) is some(member) {
    if member.hear(report) is some(notice) { notices.push(notice) }
    return
  }

  if @members.size >= max_others { return }

  @members[report.id] = Member.new(report)
  if report.is_on_tour() { notices.push(:joined(report)) }
  if @members.size == max_others { notices.push(:roll_is_full) }
}

pub fn Roll.dismiss(edit self, suspects: [Report]) -> List<Notice> {
  claim @members.size == (old @members).size
  claim every id, now in @members {
    (old @members).get(id) is some(was)
      and if suspects.has(was.report) and not is_out(was.report) {
        now.report == Report { ..was.report, status: :dismissed }
          and now.age == 0
          and result.has(:signed_out(now.report))
      } else {
        now == was
      }
  }

  claim every notice in result {
    notice is :signed_out(member) and @report_on(member.id) == member and is_out(member)
  }

  var notices = List<Notice>()
  for _, edit member in @members {
    invariant every id, now in @members {
      (old @members).get(id) is some(was)
        and if not _rest.has(id) and suspects.has(was.report) and not is_out(was.report) {
          now.report == Report { ..was.report, status: :dismissed }
            and now.age == 0
            and notices.has(:signed_out(now.report))
        } else {
          now == was
        }
    }

    if not suspects.has(member.report) { continue }
    dismissal = Report { ..member.report, status: :dismissed }
    if member.hear(dismissal) is some(notice) { notices.push(notice) }
  }

  notices
}

pub fn Roll.note_packet_from(edit self, id: Id) {
  if edit @members.get(id) is some(member) { member.note_packet() }
}

pub fn Roll.start_probe(edit self, id: Id, ticket: Ticket) {
  if edit @members.get(id) is some(member) { member.start_probe(ticket) }
}

pub fn Roll.take_answer(edit self, id: Id, ticket: Ticket) {
  if edit @members.get(id) is some(member) { member.take_answer(ticket) }
}

pub fn Roll.beat(edit self) {
  claim every id, now in @members {
    (old @members).get(id) is some(was)
      and only_ages_probe_and_report_differ(was, now)
      and now.report.incarnation == was.report.incarnation
      and if now.report == was.report {
        now.age == was.age + 1
      } else {
        now.age == 0 and was.report.status is :present and now.report.status is :suspected
      }
  }

  // A probe ages until its fourth beat, and then the member is suspected.
  claim @members.size == (old @members).size
  claim every id, was in old @members {
    spec now = @members[id]
    match was.probe {
      none => now.probe is none and now.report == was.report
      some(probe) => if probe.age + 1 < 4 {
        now.report == was.report
          and now.probe is some(aged)
          and aged.age == probe.age + 1
          and aged.ticket == probe.ticket
      } else {
        now.probe is none and now.report.status is not :present
      }
    }
  }

  for _, edit member in @members { member.beat() }
}

pub fn Roll.raise_alerts(edit self, is_free_time: Bool) -> List<Notice> {
  claim every notice in result {
    notice is :missing(guest)
      and (old @members).get(guest.id) is some(was)
      and was.is_alert_due(is_free_time)
  }

  claim every id, was in old @members {
    spec now = @members[id]
    only_alert_differs(was, now)
      and now.is_missing == (was.is_missing or was.is_alert_due(is_free_time))
      and now.is_alerted == (was.is_alerted or was.is_alert_due(is_free_time))
      and if was.is_alert_due(is_free_time) { result.has(:missing(was.report)) }
  }

  var alerts = List<Notice>()
  for _, edit member in @members {
    if member.raise_alert(is_free_time) { alerts.push(:missing(member.report)) }
  }

  alerts
}

pub fn Roll.recall_alerts(edit self, missing: Set<Id>) {
  claim @members.size == (old @members).size
  claim every id, now in @members {
    (old @members).get(id) is some(was)
      and only_alert_differs(was, now)
      and now.is_alerted == was.is_alerted
      and now.is_missing
        == (was.is_missing or (missing.has(id) and was.report.status is :suspected))
  }

  for id, edit member in @members {
    invariant every other, now in @members {
      (old @members).get(other) is some(was)
        and now.is_missing
          == (was.is_missing
            or (not _rest.has(other) and missing.has(other) and was.report.status is :suspected))
    }

    if missing.has(id) { member.recall_alert() }
  }
}

pub fn Roll.recall_may_be_lost(edit self, suspects: Set<Id>) {
  claim @members.size == (old @members).size
  claim every id, now in @members {
    (old @members).get(id) is some(was)
      and only_excuse_differs(was, now)
      and now.excuse == Excuse {
        ..was.excuse,
        may_be_lost: was.excuse.may_be_lost
          or (suspects.has(id) and was.report.status is :suspected),
      }
  }

  for id, edit member in @members {
    invariant every other, now in @members {
      (old @members).get(other) is some(was)
        and now.excuse.may_be_lost
          == (was.excuse.may_be_lost
            or (not _rest.has(other) and suspects.has(other) and was.report.status is :suspected))
    }

    if suspects.has(id) { member.note_may_be_lost() }
  }
}

pub fn Roll.begin_free_time(edit self) {
  claim @members.size == (old @members).size
  claim every id, now in @members {
    (old @members).get(id) is some(was)
      and only_excuse_differs(was, now)
      and now.excuse == Excuse { ..was.excuse, may_be_lost: was.report.status is :suspected }
  }

  for _, edit member in @members { member.note_may_be_lost() }
}

pub fn Roll.post_lookouts(edit self) {
  claim @members.size == (old @members).size
  claim every id, now in @members {
    (old @members).get(id) is some(was)
      and only_excuse_differs(was, now)
      and now.excuse == Excuse { ..was.excuse, lookout: now.excuse.lookout }
      and if was.report.status is :suspected and not was.is_excusable() {
        sought_number(now.excuse.lookout)
            == max(sought_number(was.excuse.lookout), was.report.incarnation)
          and cleared_number(now.excuse.lookout) == cleared_number(was.excuse.lookout)
      } else {
        now == was
      }
  }

  for _, edit member in @members { member.post_lookout() }
}

pub fn Roll.hear_lookouts(edit self, lookouts: [Lookout], is_free_time: Bool) {
  claim @members.size == (old @members).size and keeps_may_be_lost(old self, self)
  claim keeps_confirmations(old self, self) and keeps_probes(old self, self)
  claim keeps_missing(old self, self) and hastens_no_alert(old self, self)
  claim every id, now in @members {
    (old @members).get(id) is some(was)
      and only_excuse_and_age_differ(was, now)
      and now.excuse == Excuse { ..was.excuse, lookout: now.excuse.lookout }
      and has_taken_lookouts(lookouts, was, now)
      and now.age == if loses_excuse(was, now) and is_free_time { 0 } else { was.age }
  }

  for _, edit member in @members { member.hear_lookouts(lookouts, is_free_time) }
}

pub fn Roll.note_if_cleared(edit self, id: Id) {
  if edit @members.get(id) is some(member) { member.note_if_cleared() }
}

pub fn Roll.end_free_time(edit self) {
  claim @members.size == (old @members).size
  claim every id, now in @members {
    (old @members).get(id) is some(was)
      and if was.report.status is :suspected and was.is_excusable() {
        only_excuse_and_age_differ(was, now)
          and now.excuse == Excuse { ..was.excuse, was_away: true }
          and now.age == 0
      } else {
        now == was
      }
  }

  for _, edit member in @members { member.end_free_time() }
}

// Notes that a guide has confirmed the user's own status, and returns false if that's nothing new.
pub fn Roll.note_confirmation(edit self, id: Id) -> Bool {
  edit member = @members.get(id) else return false
  member.report.is_leading() and member.note_confirmation()
}

pub fn Roll.start_over(edit self) {
  for _, edit member in @members { member.start_over() }
}
