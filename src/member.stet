// All that a handset knows about one other member of the tour.
import ./lookout { HeldLookout, Lookout, cleared_number, sought_number }
import ./notice { Notice }
import ./packet { Ticket }
import ./report { Report }

// A changed report is passed on ahead of the others for this many beats.
const news_beats = 20

// A probe pings on each of its beats, and from the second it asks neighbors to try too.
const probe_beats = 4

// A suspicion has to stand for this many beats before the guide is alerted.
pub const patience = 60

// An attempt to reach the member that hasn't been answered yet.
pub data Probe { ticket: Ticket, age: Size = 0 }

// What decides whether free time excuses the member.
pub data Excuse {
  // Whether they were already suspected when free time began, and haven't been cleared since.
  may_be_lost: Bool = false,

  // Whether they were away when free time ended, and haven't been cleared since.
  was_away: Bool = false,
  lookout: HeldLookout = :unposted(0),
}

pub type Member {
  pub readonly report: Report,
  pub readonly age: Size = 0,      // beats since the report changed
  pub readonly silence: Size = 0,  // beats since a packet came straight from the member
  pub readonly probe: Probe? = none,
  pub readonly excuse: Excuse = Excuse {},

  // Whether the guide has been alerted, and whether that was since the handset last started.
  pub readonly is_missing: Bool = false,
  pub readonly is_alerted: Bool = false,

  // Whether this member is a guide who has saved the user's own joining or signing out, and all of
  // any handover.
  pub readonly has_confirmed: Bool = false,
}
  claim if @is_missing or @excuse.may_be_lost or @excuse.was_away { @report.status is :suspected }
  claim if @is_alerted { @is_missing }
  claim if @excuse.lookout is :posted(lookout) { lookout.id == @report.id }

// ## Terms for claims

// Each of these names the parts of a member that may differ, and says that the rest doesn't.
pub spec fn only_excuse_differs(was: Member, now: Member) -> Bool {
  only_excuse_and_age_differ(was, now) and now.age == was.age
}

pub spec fn only_excuse_and_age_differ(was: Member, now: Member) -> Bool {
  now == Member { ..was, excuse: now.excuse, age: now.age }
}

pub spec fn only_alert_differs(was: Member, now: Member) -> Bool {
  now == Member { ..was, is_missing: now.is_missing, is_alerted: now.is_alerted }
}

pub spec fn only_probe_differs(was: Member, now: Member) -> Bool {
  now == Member { ..was, probe: now.probe }
}

pub spec fn only_ages_probe_and_report_differ(was: Member, now: Member) -> Bool {
  now == Member { ..was, age: now.age, silence: now.silence, probe: now.probe, report: now.report }
}

// Whether a giver of free time has sought the member, and no guide has cleared a newer number.
pub spec fn is_looked_out_for(member: Member) -> Bool {
  cleared_number(member.excuse.lookout) <= sought_number(member.excuse.lookout)
}

pub spec fn holds_lookout(member: Member, lookout: Lookout) -> Bool {
  sought_number(member.excuse.lookout) >= lookout.sought_at
    and cleared_number(member.excuse.lookout) >= lookout.cleared_at
}

// Whether each number of a member's lookout is the highest of what it was and what was heard.
pub spec fn has_taken_lookouts(heard: [Lookout], was: Member, now: Member) -> Bool {
  id = was.report.id
  (sought, cleared) = (sought_number(now.excuse.lookout), cleared_number(now.excuse.lookout))
  keeps_lookout(was, now)
    and (every lookout in heard { lookout.id != id or holds_lookout(now, lookout) })
    and (sought == sought_number(was.excuse.lookout)
      or any lookout in heard { lookout.id == id and lookout.sought_at == sought })
    and (cleared == cleared_number(was.excuse.lookout)
      or any lookout in heard { lookout.id == id and lookout.cleared_at == cleared })
}

pub spec fn keeps_lookout(was: Member, now: Member) -> Bool {
  sought_number(now.excuse.lookout) >= sought_number(was.excuse.lookout)
    and cleared_number(now.excuse.lookout) >= cleared_number(was.excuse.lookout)
}

// ## Reports, probes and alerts

pub fn Member.new(report: Report) -> Member { Member { report } }

pub fn Member.is_news(self) -> Bool { @age < news_beats }

// Whether the member is suspected, and still has time to answer before the guide is alerted.
pub fn Member.is_search_running(self) -> Bool {
  @report.status is :suspected and @age < @search_beats()
}

// Free time ends between two beats, and the part of a beat that's left mustn't count as a whole
// one.
fn Member.search_beats(self) -> Int {
  if @excuse.was_away { patience + 1 } else { patience }
}

// Takes in a report about this member, unless it's a repeat or is out of date. A suspicion with a
// newer number starts the wait again, since the member must have answered someone in between.
pub fn Member.hear(edit self, report: Report) -> Notice? {
  proved require report.id == @report.id

  if not report.supersedes(@report) { return none }
  notice = @notice_of(report)
  @report = report
  @age = 0
  @probe = none  // Its silence would say nothing against a newer number.
  if report.status is not :suspected {
    (@is_missing, @is_alerted) = (false, false)
    @excuse = Excuse { lookout: @excuse.lookout }  // Only a guide lifts a lookout.
  }

  notice
}

fn Member.notice_of(self, change: Report) -> Notice? {
  match (@report.is_on_tour(), change.status) {
    (true, :signed_out | :dismissed) => :signed_out(change)
    (false, :present | :suspected) => :joined(change)
    (true, :present) if @is_missing => :found(change)
    (true, :present | :suspected) | (false, :signed_out | :dismissed) => none
  }
}

pub fn Member.note_packet(edit self) { @silence = 0 }

pub fn Member.start_probe(edit self, ticket: Ticket) {
  if @probe is none and @report.is_on_tour() { @probe = Probe { ticket } }
}

// An answer only ends the probe that it answers, and doesn't clear a suspicion.
pub fn Member.take_answer(edit self, ticket: Ticket) {
  if @probe?.ticket == ticket { @probe = none }
}

// Lets a beat pass, and suspects the member if a probe has run out of time.
pub fn Member.beat(edit self) {
  @age += 1
  @silence += 1
  edit probe = @probe else return
  probe.age += 1
  if probe.age < probe_beats { return }

  @probe = none
  _ = @hear(Report { ..@report, status: :suspected })
}

pub fn Member.is_alert_due(self, is_free_time: Bool) -> Bool {
  @report.status is :suspected
    and @age >= @search_beats()
    and not @is_alerted
    and not @is_away(is_free_time)
}

// Returns true, just once, when a suspicion has stood long enough to alert the guide.
pub fn Member.raise_alert(edit self, is_free_time: Bool) -> Bool {
  if not @is_alert_due(is_free_time) { return false }
  @is_missing = true
  @is_alerted = true
  true
}

// Brings back an alert from before a restart. It will be given once more if the suspicion stands.
pub fn Member.recall_alert(edit self) {
  if @report.status is :suspected { @is_missing = true }
}

// Returns false if the member had already confirmed it.
pub fn Member.note_confirmation(edit self) -> Bool { not replace(edit @has_confirmed, true) }

// For when this handset's own user signs out or comes back. The member hasn't heard that yet, and
// nobody looks for a suspect while signed out, so that time mustn't count against them.
pub fn Member.start_over(edit self) {
  @has_confirmed = false
  @age = 0
  @probe = none
}

// ## Free time

// Whether free time, while it lasts, excuses the member.
pub fn Member.is_excusable(self) -> Bool {
  not @is_missing and not @excuse.may_be_lost and not @excuse.lookout.stands()
}

// Whether the member is a suspect whom free time excuses.
pub fn Member.is_away(self, is_free_time: Bool) -> Bool {
  is_free_time and @report.status is :suspected and @is_excusable()
}

pub fn Member.lookout(self) -> Lookout? {
  claim (result?.sought_at else -1) == sought_number(@excuse.lookout)
  claim if result is some(it) {
    it.id == @report.id and it.cleared_at == cleared_number(@excuse.lookout)
  }

  if @excuse.lookout is :posted(lookout) { lookout } else { none }
}

pub fn Member.note_may_be_lost(edit self) { @excuse.may_be_lost = @report.status is :suspected }

// For the giver of a free time.
pub fn Member.post_lookout(edit self) {
  if @report.status is :suspected and not @is_excusable() {
    @excuse.lookout.hear(Lookout { id: @report.id, sought_at: @report.incarnation, cleared_at: 0 })
  }
}

// The search for someone who was away may have stopped long ago, so it starts again.
pub fn Member.hear_lookouts(edit self, lookouts: [Lookout], is_free_time: Bool) {
  claim has_taken_lookouts(lookouts, old self, self)

  had_excuse = @is_away(is_free_time)
  for lookout in lookouts {
    if lookout.id == @report.id { @excuse.lookout.hear(lookout) }
  }

  if had_excuse and not @is_away(is_free_time) { @age = 0 }
}

// For a guide. A guest may see someone whom the guides go on seeking.
pub fn Member.note_if_cleared(edit self) {
  if @report.status is not :suspected { @excuse.lookout.clear(@report.incarnation) }
}

pub fn Member.end_free_time(edit self) {
  if @is_away(is_free_time: true) {
    @excuse.was_away = true
    @age = 0
  }
}
