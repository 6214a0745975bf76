// All that a handset knows about one other member of the tour.
import ./report { Report }

// A changed report is passed on ahead of the others for this many beats.
const news_beats = 20

pub type Member {
  pub readonly report: Report,
  pub readonly age: Size = 0,  // beats since the report changed

  // Whether this member has shown that they hold this handset's own status.
  pub readonly knows_my_status: Bool = false,
}

pub fn Member.new(report: Report) -> Member { Member { report } }

pub fn Member.is_news(self) -> Bool { @age < news_beats }

// Takes in a report about this member, unless it's a repeat or is out of date.
pub fn Member.hear(edit self, report: Report) {
  if not report.supersedes(@report) { return }
  @report = report
  @age = 0
}

pub fn Member.beat(edit self) { @age += 1 }

// Returns false if it was already known.
pub fn Member.confirm_my_status(edit self) -> Bool { not replace(edit @knows_my_status, true) }
