// One handset on a walking tour. README.md says how to run it.
must only panic explicitly

import addr
import cli
import cores
import io
import net
import serving
import system
import tasks
import server/saved_state
import ./handset { Handset }
import ./radio
import ./report { Name }
import ./saved { Profile, database }
import ./saver { Saves }
import ./screen { Screen }
import ./station { Station }
import ./tour_key { TourKey }
import ./worker { Stopped }

type Beat = Duration where 10ms <= it <= 1m, "must be from 10ms to 1m"

// Keeps track of the people on a walking tour. TOUR_KEY is the secret that they share.
data Options {
  name: Name,                 // who carries this handset
  listen: net.Address,        // its IP address and UDP port, as the other handsets reach it
  data: cli.File,             // a folder for what it remembers across a restart
  guide: Bool,                // this is the guide's handset
  join: List<addr.Endpoint>,  // the IP address and port of any handset that's on the tour
  beat: Beat = 500ms,         // the time between pings
}

Options is cli.Cli { join as "--join" }

// The other handsets send to the address that this one announces, so it has to be a real one.
fn announced_address(listen: net.Address) -> addr.Endpoint? {
  address = try addr.parse(listen.host)
  if address.scope() is :unspecified | :multicast or listen.port.number() == 0 { return none }
  addr.Endpoint { address, port: u16(listen.port.number()) }
}

fn Options.profile(self) -> Profile {
  address = announced_address(@listen)
    else fail cli.invalid("rollcall", "--listen needs this handset's own IP address and a port")
  if not @guide and @join.is_empty() { fail cli.invalid("rollcall", "give --guide or --join") }
  Profile { name: @name, role: if @guide { :guide } else { :guest }, address }
}

fn random_u64() -> u64 { Random.bytes(8).be64(0) else panic("a u64 is eight bytes") }

fn wait_for_stop() { _ = Signal.wait_for_term() }

fn restore(tour: [u8], profile: Profile) -> Handset {
  // The handset starts from what was saved.
  claim before Handset.new(me, known, _, marks) {
    (last saved.begin_run returned own and own == me)
      and (last saved.state returned stored
        and known == stored.others()
        and marks == stored.marks())
  }

  me = saved.begin_run(tour, profile, new_id: random_u64())
  stored = saved.state()
  Handset.new(me, stored.others(), random_u64(), stored.marks())
}

fn run_station(options: Options, take key: TourKey, take handset: Handset) {
  var running = Station {
    handset,
    radio: radio.open(options.listen, key),
    beat: options.beat,
    contacts: options.join,
    offered: saver.saved_marks(),
  }

  screen.show(["listening on {options.listen}"])
  tasks.cancel_when(() => running.run(), wait_for_stop)

  // These outlast the station, whose last step may have something to save or to print.
  saver.stop()
  screen.stop()
}

// A write can hold up its whole thread, and the store's holds up anyone who reads it too. So the
// station, the store and the screen each have a thread.
type Thread = station | store | screen

fn serve(options: Options, profile: Profile, key: TourKey) {
  // Console and the rest of Stdout wait for a paused screen, and then drop what it hasn't taken.
  claim never uses Console except [io.write_stdout]
  claim never uses Stdout except [io.write_stdout]

  _serving = serving.begin()
  restored = restore(key.fingerprint(), profile)
  with Saves = saver.SaveSlot.new(saved.state()),
      Screen = screen.Backlog.new(),
      Stopped = worker.StoppedWorkers.new() {
    cores.each(Thread.all.size, core => {
      thread = Thread.all.get(core) else panic("there's a core for each thread")
      match thread {
        :station => run_station(options, key, restored)
        :store => database.upkeep().run(saver.run)
        :screen => screen.run()
      }
    })
  }
}

// The exit code is 2 for a bad setting, 3 if the data is in use, 4 if it's damaged, and 1 for any
// other failure.
fn main() {
  system.private_file_modes()
  options = cli.read<Options>("rollcall")
  profile = options.profile()
  key = tour_key.from_environment()
  with saved_state.Store = database.open_in(options.data.path()) { serve(options, profile, key) }
}
