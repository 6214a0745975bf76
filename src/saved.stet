// What a handset remembers across a restart.
import addr
import error
import server/config
import server/rules
import server/saved_state
import server/store
import ./report { Id, Name, Report, Role }

pub type State {
  tour: List<u8>? = none,  // the fingerprint of the tour's key
  own_id: Id? = none,
  reports: store.Table<Id, Report> = store.Table(),
}

pub State is store.Tables

pub State is saved_state.Stored {
  fn rules(_before: State, _after: State, edit _tx: saved_state.Tx) {}
}

pub const database = saved_state.Database<State>.new()

// What the command line says about this handset. Any of it may differ from the last run's.
pub data Profile { name: Name, role: Role, address: addr.Endpoint }

// Saves and returns this handset's own report, with a number above the last run's. `new_id` is
// only used at the first start.
pub fn begin_run(tour: [u8], profile: Profile, new_id: Id) -> Report {
  claim if succeeds { result.status is not :suspected }

  // Yesterday's guests would be reported missing from today's tour.
  if database.state().tour is some(saved) and saved != tour {
    fail config.invalid("--data", "was used with another TOUR_KEY. Give each tour its own folder")
  }

  database.change(rules.no_caller(), (state, _) => state.begin_run(tour, profile, new_id))
}

fn State.begin_run(edit self, tour: [u8], profile: Profile, new_id: Id) -> Report {
  claim if succeeds { @own_id == result.id and @reports.get(result.id) == result }
  claim if succeeds and old @own_id is some(id) and (old @reports).get(id) is some(last) {
    result.id == id
      and result.incarnation > last.incarnation
      and result.is_on_tour() == last.is_on_tour()
  }

  Profile { name, role, address } = profile
  id = @own_id else new_id
  var me = Report { id, name, role, address, incarnation: 0, status: :present }
  if @reports.get(id) is some(last) {
    // Someone who has signed out stays out.
    if last.status is :signed_out { me.status = :signed_out }
    me = me.raised_above(last.incarnation) else fail error.other("no incarnation number is left")
  }

  @tour = copy tour
  @own_id = id
  @reports.put(id, me)
  me
}

// Returns what was last known of everyone but this handset's own user.
pub fn others() -> List<Report> {
  state = database.state()
  state.reports.all().values().filter(report => report.id != state.own_id)
}

// Returns the reports that differ from what's on disk.
pub fn unsaved(reports: [Report]) -> List<Report> {
  state = database.state()
  reports.filter(report => state.reports.get(report.id) != report)
}

pub fn put(reports: [Report]) {
  database.change(rules.no_caller(), (state, _) => {
    for report in reports { state.reports.put(report.id, report) }
  })
}
