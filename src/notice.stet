// What a handset tells the person who carries it.
import ./report { Report }

pub type Notice =
  | joined(Report)
  | missing(Report)
  | found(Report)
  | confirmed(guide: Report)
  | roll_is_full

pub Notice is Shown {
  fn text(self) -> LogLine {
    match self {
      :joined(member) => "joined: {label(member)}"
      :missing(member) => "MISSING: {label(member)}"
      :found(member) => "found: {label(member)}"
      :confirmed(guide) => "you are on the tour, confirmed by {label(guide)}"
      :roll_is_full => "the roll is full: nobody else can join"
    }
  }
}

// Two guests may share a name, so the address goes with it.
fn label(member: Report) -> LogLine { "{member.name} at {member.address}" }
