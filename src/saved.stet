// What a handset remembers across a restart.
import addr
import error
import server/config
import server/rules
import server/saved_state
import server/store
import ./free_time { SavedFreeTime }
import ./marks { Marks }
import ./packet { Call, Entry }
import ./report { Id, Name, Report, Role }

pub type State {
  tour: List<u8>? = none,  // the fingerprint of the tour's key
  own_id: Id? = none,
  reports: store.Table<Id, Report> = store.Table(),
  missing: Set<Id> = Set(),  // whom the user is searching for
  free_time: SavedFreeTime = SavedFreeTime {},
}

pub State is store.Tables

pub State is saved_state.Stored {
  fn rules(_before: State, _after: State, edit _tx: saved_state.Tx) {}
}

pub const database = saved_state.Database<State>.new()

// What the command line says about this handset. Any of it may differ from the last run's.
pub data Profile { name: Name, role: Role, address: addr.Endpoint }

// Saves and returns this handset's own report, with a number above the last run's. `new_id` is
// only used at the first start.
pub fn begin_run(tour: [u8], profile: Profile, new_id: Id) -> Report {
  claim if succeeds { result.status is :present | :signed_out }

  // Yesterday's guests would be reported missing from today's tour.
  if database.state().tour is some(saved) and saved != tour {
    fail config.invalid("--data", "was used with another TOUR_KEY. Give each tour its own folder")
  }

  database.change(rules.no_caller(), (draft, _) => draft.begin_run(tour, profile, new_id))
}

fn State.begin_run(edit self, tour: [u8], profile: Profile, new_id: Id) -> Report {
  claim if succeeds { @own_id == result.id and @reports.get(result.id) == result }
  claim if succeeds and old @own_id is some(id) and (old @reports).get(id) is some(last) {
    result.id == id
      and result.incarnation > last.incarnation
      and result.is_on_tour() == last.is_on_tour()
  }

  Profile { name, role, address } = profile
  id = @own_id else new_id
  var me = Report { id, name, role, address, incarnation: 0, status: :present }
  if @reports.get(id) is some(last) {
    // Someone who has signed out stays out.
    if not last.is_on_tour() { me.status = :signed_out }
    me = me.raised_above(last.incarnation) else fail error.other("no incarnation number is left")
  }

  @tour = copy tour
  @own_id = id
  @reports.put(id, me)
  me
}

// The store only shows what it has synced. This waits for any write that's under way.
pub fn state() -> Frozen<State> { database.state() }

// Returns what was last known of everyone but this handset's own user.
pub fn State.others(self) -> List<Report> {
  claim every id: Id {
    if @reports.get(id) is some(report) and report.id != @own_id { result.has(report) }
  }

  @reports.all().values().filter(report => report.id != @own_id)
}

// Whether a restart would bring back the caller's very report, and all that they're handing over.
pub fn State.has(self, call: Call) -> Bool {
  @reports.get(call.caller.id) == call.caller and call.entries.all(entry => @covers(entry))
}

fn State.covers(self, entry: Entry) -> Bool {
  held = @reports.get(entry.report.id) else return false
  entry.is_covered_by(held, @free_time.lookouts.first_where(lookout => lookout.id == held.id))
}

// Returns the reports that differ from what's on disk.
pub fn State.unsaved(self, reports: [Report]) -> List<Report> {
  claim every report in reports { result.has(report) or @reports.get(report.id) == report }

  reports.filter(report => @reports.get(report.id) != report)
}

pub fn State.marks(self) -> Marks {
  claim result.missing == @missing and result.free_time == @free_time

  Marks { missing: @missing, free_time: @free_time }
}

pub fn State.has_marks(self, marks: Marks) -> Bool {
  @missing == marks.missing and @free_time == marks.free_time
}

pub fn State.has_order_of(self, marks: Marks) -> Bool { @free_time.order == marks.free_time.order }

pub fn put(reports: [Report], marks: Marks) {
  database.change(rules.no_caller(), (draft, _) => draft.put(reports, marks))
}

fn State.put(edit self, reports: [Report], marks: Marks) {
  claim if succeeds { @missing == marks.missing and @free_time == marks.free_time }

  // Each member's last report is saved, and nobody else's is touched.
  claim every id: Id {
    @reports.get(id) == (reports.last_where(report => report.id == id) else (old @reports).get(id))
  }

  for report in reports { @reports.put(report.id, report) }
  @missing = marks.missing
  @free_time = marks.free_time
}
