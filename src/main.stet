// One handset on a walking tour. README.md says how to run it.
import addr
import cli
import net
import serving
import system
import tasks
import server/saved_state
import ./handset { Handset }
import ./radio
import ./report { Name }
import ./saved { Profile, database }
import ./station { Station }
import ./tour_key { TourKey }

// Keeps track of the people on a walking tour. TOUR_KEY is the secret that they share.
data Options is cli.Cli {
  name: Name,           // who carries this handset
  listen: net.Address,  // its IP address and UDP port, as the other handsets reach it
  data: cli.File,       // a folder for what it remembers across a restart
  guide: Bool,          // this is the guide's handset
}

// The other handsets send to the address that this one announces, so it has to be a real one.
fn announced_address(listen: net.Address) -> addr.Endpoint? {
  address = try addr.parse(listen.host)
  if address.scope() is :unspecified | :multicast or listen.port.number() == 0 { return none }
  addr.Endpoint { address, port: u16(listen.port.number()) }
}

fn Options.profile(self) -> Profile {
  address = announced_address(@listen)
    else fail cli.invalid("rollcall", "--listen needs this handset's own IP address and a port")

  Profile { name: @name, role: if @guide { :guide } else { :guest }, address }
}

fn serve(options: Options, profile: Profile, take key: TourKey) {
  _serving = serving.begin()
  tour = key.fingerprint()
  link = radio.open(options.listen, key)
  me = saved.begin_run(tour, profile)
  var running = Station.new(Handset.new(me, saved.others()), link)
  Console.line("listening on {options.listen}")
  tasks.cancel_when(() => running.run(), () => { _ = Signal.wait_for_term() })
}

// The exit code is 2 for a bad setting, 3 if the data is in use, 4 if it's damaged, and 1 for any
// other failure.
fn main() {
  system.private_file_modes()
  options = cli.read<Options>("rollcall")
  profile = options.profile()
  key = tour_key.from_environment()
  with saved_state.Store = database.open_in(options.data.path()) {
    database.upkeep().run(() => serve(options, profile, key))
  }
}
