// A handset's list of the other members of the tour.
import ./member { Member }
import ./notice { Notice }
import ./report { Id, Report }

// With the handset's own user, that's a tour of 250.
pub const max_others = 249

// Nobody is ever removed, since an old packet could then bring them back.
pub type Roll { pub readonly members: Map<Id, Member> = Map() }

pub fn Roll.new() -> Roll { Roll {} }

pub fn Roll.report_on(self, id: Id) -> Report? { @members.get(id)?.report }

pub fn Roll.reports(self) -> List<Report> { @members.map((_, member) => member.report) }

pub fn Roll.hear(edit self, report: Report, edit notices: List<Notice>) {
  if edit @members.get(report.id) is some(member) { return member.hear(report) }
  if @members.size >= max_others { return }

  @members[report.id] = Member.new(report)
  if report.status is not :signed_out { notices.push(:joined(report)) }
  if @members.size == max_others { notices.push(:roll_is_full) }
}
