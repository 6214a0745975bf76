// All that a handset knows about one other member of the tour.
import ./lookout { Lookout }
import ./notice { Notice }
import ./packet { Ticket }
import ./report { Incarnation, Report }

// A changed report is passed on ahead of the others for this many beats.
const news_beats = 20

// A probe pings on each of its beats, and from the second it asks neighbors to try too.
const probe_beats = 4

// A suspicion has to stand for this many beats before the guide is alerted.
pub const patience = 60

// An attempt to reach the member that hasn't been answered yet.
pub data Probe { ticket: Ticket, age: Size = 0 }

pub type Member {
  pub readonly report: Report,
  pub readonly age: Size = 0,      // beats since the report changed
  pub readonly silence: Size = 0,  // beats since a packet came straight from the member
  pub readonly probe: Probe? = none,

  // Whether the guide has been alerted, and whether that was since the handset last started.
  pub readonly is_missing: Bool = false,
  pub readonly is_alerted: Bool = false,

  // Whether the member was already suspected when free time began, and hasn't been cleared since.
  pub readonly may_be_lost: Bool = false,

  // Whether the member was an excused suspect when free time ended, and hasn't been cleared since.
  pub readonly was_away: Bool = false,

  // The numbers of the member's lookout, which they only have once a giver has sought them.
  pub readonly sought_at: Incarnation? = none,
  pub readonly cleared_at: Incarnation = 0,

  // Whether this member has shown that they hold this handset's own status.
  pub readonly knows_my_status: Bool = false,
}
  claim if @is_missing or @may_be_lost or @was_away { @report.status is :suspected }
  claim if @is_alerted { @is_missing }

// Whether a giver of free time has sought the member, and no guide has cleared a newer number.
pub spec fn is_looked_out_for(member: Member) -> Bool {
  member.sought_at is some(number) and member.cleared_at <= number
}

pub spec fn holds_lookout(member: Member, lookout: Lookout) -> Bool {
  member.sought_at is some(number)
    and number >= lookout.sought_at
    and member.cleared_at >= lookout.cleared_at
}

// Whether each number of a member's lookout is the highest of what it was and what was heard.
pub spec fn has_taken_lookouts(heard: [Lookout], was: Member, now: Member) -> Bool {
  id = was.report.id
  keeps_lookout(was, now)
    and (every lookout in heard { lookout.id != id or holds_lookout(now, lookout) })
    and (now.sought_at == was.sought_at
      or any lookout in heard { lookout.id == id and lookout.sought_at == now.sought_at })
    and (now.cleared_at == was.cleared_at
      or any lookout in heard { lookout.id == id and lookout.cleared_at == now.cleared_at })
}

pub spec fn keeps_lookout(was: Member, now: Member) -> Bool {
  (now.sought_at else -1) >= (was.sought_at else -1) and now.cleared_at >= was.cleared_at
}

pub fn Member.new(report: Report) -> Member { Member { report } }

pub fn Member.is_news(self) -> Bool { @age < news_beats }

// Whether the member is suspected, and still has time to answer before the guide is alerted.
pub fn Member.is_sought(self) -> Bool { @report.status is :suspected and @age < @search_beats() }

// Free time ends between two beats, and the part of a beat that's left mustn't count as a whole
// one.
fn Member.search_beats(self) -> Int {
  if @was_away { patience + 1 } else { patience }
}

// Whether free time, while it lasts, excuses the member.
pub fn Member.is_excusable(self) -> Bool {
  not @may_be_lost
    and not @is_missing
    and not (@sought_at is some(number) and number >= @cleared_at)
}

pub fn Member.lookout(self) -> Lookout? {
  claim result?.sought_at == @sought_at
  claim if result is some(it) { it.id == @report.id and it.cleared_at == @cleared_at }

  Lookout { id: @report.id, sought_at: try @sought_at, cleared_at: @cleared_at }
}

// Takes in a report about this member, unless it's a repeat or is out of date. A suspicion with a
// newer number starts the wait again, since the member must have answered someone in between.
pub fn Member.hear(edit self, report: Report) -> Notice? {
  if not report.supersedes(@report) { return none }
  notice = @notice_of(report)
  @report = report
  @age = 0
  @probe = none  // Its silence would say nothing against a newer number.
  @is_missing = @is_missing and report.status is :suspected
  @is_alerted = @is_alerted and @is_missing
  @may_be_lost = @may_be_lost and report.status is :suspected
  @was_away = @was_away and report.status is :suspected
  notice
}

fn Member.notice_of(self, change: Report) -> Notice? {
  match (@report.is_on_tour(), change.status) {
    (true, :signed_out | :dismissed) => :signed_out(change)
    (false, :present | :suspected) => :joined(change)
    (true, :present) if @is_missing => :found(change)
    (true, :present | :suspected) | (false, :signed_out | :dismissed) => none
  }
}

pub fn Member.note_packet(edit self) { @silence = 0 }

pub fn Member.start_probe(edit self, ticket: Ticket) {
  if @probe is none and @report.is_on_tour() { @probe = Probe { ticket } }
}

// An answer only ends the probe that it answers, and doesn't clear a suspicion.
pub fn Member.take_answer(edit self, ticket: Ticket) {
  if @probe?.ticket == ticket { @probe = none }
}

// Lets a beat pass, and suspects the member if a probe has run out of time.
pub fn Member.beat(edit self) {
  @age += 1
  @silence += 1
  edit probe = @probe else return
  probe.age += 1
  if probe.age < probe_beats { return }

  @probe = none
  _ = @hear(Report { ..@report, status: :suspected })
}

pub fn Member.is_alert_due(self, is_free_time: Bool) -> Bool {
  @report.status is :suspected
    and @age >= @search_beats()
    and not @is_alerted
    and not (is_free_time and @is_excusable())
}

// Returns true, just once, when a suspicion has stood long enough to alert the guide.
pub fn Member.raise_alert(edit self, is_free_time: Bool) -> Bool {
  if not @is_alert_due(is_free_time) { return false }
  @is_missing = true
  @is_alerted = true
  true
}

// Brings back an alert from before a restart. It will be given once more if the suspicion stands.
pub fn Member.recall_alert(edit self) {
  if @report.status is :suspected { @is_missing = true }
}

pub fn Member.note_may_be_lost(edit self) { @may_be_lost = @report.status is :suspected }

// For the giver of a free time.
pub fn Member.post_lookout(edit self) {
  if @report.status is :suspected and not @is_excusable() {
    @sought_at = max(@sought_at else 0, @report.incarnation)
  }
}

// The search for someone who was away may have stopped long ago, so it starts again.
pub fn Member.hear_lookouts(edit self, lookouts: [Lookout], is_free_time: Bool) {
  claim has_taken_lookouts(lookouts, old self, self)

  is_away = is_free_time and @report.status is :suspected and @is_excusable()
  for lookout in lookouts {
    if lookout.id != @report.id { continue }
    @sought_at = max(@sought_at else 0, lookout.sought_at)
    @cleared_at = max(@cleared_at, lookout.cleared_at)
  }

  if is_away and not @is_excusable() { @age = 0 }
}

// For a guide. A guest may see someone whom the guides go on seeking.
pub fn Member.note_if_cleared(edit self) {
  if @report.status is not :suspected { @cleared_at = max(@cleared_at, @report.incarnation) }
}

pub fn Member.end_free_time(edit self) {
  if @report.status is :suspected and @is_excusable() {
    @was_away = true
    @age = 0
  }
}

// Returns false if it was already known.
pub fn Member.confirm_my_status(edit self) -> Bool { not replace(edit @knows_my_status, true) }

// For when this handset's own user signs out or comes back. The member hasn't heard that yet, and
// nobody looks for a suspect while signed out, so that time mustn't count against them.
pub fn Member.start_over(edit self) {
  @knows_my_status = false
  @age = 0
  @probe = none
}
