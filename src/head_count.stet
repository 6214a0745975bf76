// A guide's count of who is here. The roll can't say that, since it holds people to be present
// until it's their turn to be pinged.
import ./notice { Notice }
import ./packet { Call, Ticket }
import ./report { Id, Report, is_out }
import ./roll { Roll }

// A count calls on this many beats, and gives its total on the next.
const count_beats = 20

// The ticket is drawn as the count begins, so an answer that repeats it was given after that.
pub type HeadCount {
  pub readonly ticket: Ticket,
  pub readonly age: Size = 0,
  pub readonly here: Set<Id> = Set(),
}

pub fn HeadCount.new(ticket: Ticket) -> HeadCount { HeadCount { ticket } }

pub fn HeadCount.beat(edit self) { @age += 1 }

pub fn HeadCount.take_answer(edit self, call: Call) {
  if call.ticket == @ticket { @here.add(call.callee.id) }
}

pub fn HeadCount.awaits(self, member: Report) -> Bool {
  member.is_on_tour() and not @here.has(member.id)
}

pub fn HeadCount.is_over(self, roll: Roll) -> Bool {
  @age > count_beats or not roll.members.any((_, member) => @awaits(member.report))
}

// Returns the total, and then those who haven't answered, by name.
pub fn HeadCount.outcome(self, roll: Roll) -> List<Notice> {
  claim result.first() is some(:counted(here, total))
    and total == roll.reports_where(member => member.report.is_on_tour()).size
    and here == total - (result.size - 1)
  claim every notice in result {
    if notice is :counted(here, total) {
      (here == 0 and total == 0) or any _, member in roll.members { member.report.is_on_tour() }
    }
  }

  claim every id, member in roll.members {
    result.has(:not_here(member.report)) == (not is_out(member.report) and not @here.has(id))
  }

  everyone = roll.reports_where(member => member.report.is_on_tour())
  absent = everyone.filter(member => @awaits(member)).sorted_by(member => member.name[..])
  prove every _, member in roll.members {
    if @awaits(member.report) { absent.has(member.report) }
  }

  names = absent.map(member => Notice.not_here(member))
  [Notice.counted(everyone.size - absent.size, everyone.size)] + names
}
