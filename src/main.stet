// One handset on a walking tour. README.md says how to run it.
must only panic explicitly

import addr
import cli
import net
import serving
import system
import tasks
import server/saved_state
import ./handset { Handset }
import ./radio
import ./report { Name }
import ./saved { Profile, database }
import ./saver { Desk }
import ./station { Station }
import ./tour_key { TourKey }

type Beat = Duration where 10ms <= it <= 1m, "must be from 10ms to 1m"

// Keeps track of the people on a walking tour. TOUR_KEY is the secret that they share.
data Options {
  name: Name,                 // who carries this handset
  listen: net.Address,        // its IP address and UDP port, as the other handsets reach it
  data: cli.File,             // a folder for what it remembers across a restart
  guide: Bool,                // this is the guide's handset
  join: List<addr.Endpoint>,  // the IP address and port of any handset that's on the tour
  beat: Beat = 500ms,         // the time between pings
}

Options is cli.Cli { join as "--join" }

// The other handsets send to the address that this one announces, so it has to be a real one.
fn announced_address(listen: net.Address) -> addr.Endpoint? {
  address = try addr.parse(listen.host)
  if address.scope() is :unspecified | :multicast or listen.port.number() == 0 { return none }
  addr.Endpoint { address, port: u16(listen.port.number()) }
}

fn Options.profile(self) -> Profile {
  address = announced_address(@listen)
    else fail cli.invalid("rollcall", "--listen needs this handset's own IP address and a port")
  if not @guide and @join.is_empty() { fail cli.invalid("rollcall", "give --guide or --join") }
  Profile { name: @name, role: if @guide { :guide } else { :guest }, address }
}

fn random_u64() -> u64 { Random.bytes(8).be64(0) else panic("a u64 is eight bytes") }

fn wait_for_stop() { _ = Signal.wait_for_term() }

fn serve(options: Options, profile: Profile, take key: TourKey) {
  // The handset starts from what was saved.
  claim before Handset.new(me, known, _, missing, kept) {
    (last saved.begin_run returned own and own == me)
      and (last saved.others returned others and others == known)
      and (last saved.missing returned marked and marked == missing)
      and (last saved.free_time returned stored and stored == kept)
  }

  _serving = serving.begin()
  tour = key.fingerprint()
  link = radio.open(options.listen, key)
  me = saved.begin_run(tour, profile, new_id: random_u64())
  (missing, kept) = (saved.missing(), saved.free_time())
  var running = Station {
    handset: Handset.new(me, saved.others(), seed: random_u64(), missing: missing, kept: kept),
    radio: link,
    beat: options.beat,
    contacts: options.join,
    shown_missing: missing,
    owes_ending: kept.is_on,
  }

  Console.line("listening on {options.listen}")
  with Desk = saver.Stage.idle {
    // The saver outlasts the station, whose last step may have something to save.
    tasks.cancel_when(() => tasks.cancel_when(() => running.run(), wait_for_stop), saver.run)
  }
}

// The exit code is 2 for a bad setting, 3 if the data is in use, 4 if it's damaged, and 1 for any
// other failure.
fn main() {
  system.private_file_modes()
  options = cli.read<Options>("rollcall")
  profile = options.profile()
  key = tour_key.from_environment()
  with saved_state.Store = database.open_in(options.data.path()) {
    database.upkeep().run(() => serve(options, profile, key))
  }
}
