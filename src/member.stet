// All that a handset knows about one other member of the tour.
import ./report { Report }

pub type Member { pub readonly report: Report }

pub fn Member.new(report: Report) -> Member { Member { report } }

// Takes in a report about this member, unless it's a repeat or is out of date.
pub fn Member.hear(edit self, report: Report) {
  if report.supersedes(@report) { @report = report }
}
