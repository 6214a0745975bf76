// What a guide knew when she signed out, and how much of it each other guide has saved.
import addr
import ./packet { Answer, Entry, max_entries }
import ./report { Id, is_out }

// With this many, a full roll takes five beats, and doesn't overflow a socket.
const calls_per_beat = 10

// The way by which a guide's last answer came.
pub type Way = straight | through(neighbor: addr.Endpoint)

pub type Handover {
  pub readonly entries: List<Entry>,
  pub readonly saved_by: Map<Id, List<Entry>> = Map(),
  pub readonly ways: Map<Id, Way> = Map(),
}

pub spec fn has_vouched(handover: Handover, guide: Id, entry: Entry) -> Bool {
  handover.saved_by.get(guide) is some(saved) and saved.has(entry)
}

pub spec fn vouches_for(answer: Answer, guide: Id, entry: Entry) -> Bool {
  answer.is_vouched_for
    and answer.call.callee.id == guide
    and answer.call.callee.role is :guide
    and not is_out(answer.call.callee)
    and answer.call.entries.has(entry)
}

pub fn Handover.new(take entries: List<Entry>) -> Handover { Handover { entries } }

// An answer repeats the entries that it vouches for, so a late one can't pass for a newer one.
pub fn Handover.take_answer(edit self, answer: Answer, way: Way) {
  claim @entries == old @entries
  claim every id, vouched in @saved_by {
    every entry in vouched {
      has_vouched(old self, id, entry) or vouches_for(answer, id, entry)
    }
  }

  guide = answer.call.callee
  if not guide.is_leading() { return }
  @ways[guide.id] = way
  if not answer.is_vouched_for { return }

  edit saved = @saved_by.get_or_insert(guide.id, [])
  for entry in answer.call.entries { saved.push_unique(entry) }
}

// A guide needs no entry about themselves.
pub fn Handover.owed_to(self, guide: Id) -> List<Entry> {
  claim (result.size == 0)
    == every entry in @entries { entry.report.id == guide or has_vouched(self, guide, entry) }

  saved = @saved_by.get(guide) else []
  @entries.filter(entry => entry.report.id != guide and not saved.has(entry))
}

// Returns the entries for each of one beat's calls. They take turns, and don't wait for the answers
// to the earlier ones, which a sluggish disk would put off.
pub fn Handover.due_to(self, guide: Id, beat: Size) -> List<List<Entry>> {
  owed = @owed_to(guide)
  turns = owed.chunks(calls_per_beat * max_entries).list()
  if turns.is_empty() { return [] }
  turns[beat % turns.size].chunks(max_entries).map(entries => copy entries)
}
