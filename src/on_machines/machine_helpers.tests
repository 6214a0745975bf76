// Helpers for tests that run the real main on several simulated machines at once.
import server/scenarios { HostProcess, becomes_true, host, partition, wait }
import ../main

pub const tour_key = "TOUR_KEY=the-harbor-walk-at-ten"
pub const guides_only = "nothing changed: only a guide on the tour can do that"

pub fn with_machines(scene: fn()) { scenarios.run(main.main, autostart: false, scene) }

pub fn address_of(name: Str) -> Text { "{host(name).address()}:7000" }

pub fn label(name: Str) -> Text { label_at(name, machine: name) }

pub fn label_at(name: Str, machine: Str) -> Text { "\"{name}\" at {address_of(machine)}" }

pub fn signed_out_by(guide: Str) -> Text { "you are signed out, confirmed by {label(guide)}" }

// Starts a handset on the machine of that name. Gail and Hal are the guides.
pub fn switch_on(name: Str, through: Str = "gail", folder: Str = "data") -> HostProcess {
  part = match name {
    "gail" => "--guide"
    "hal" => "--guide --join {address_of(through)}"
    else => "--join {address_of(through)}"
  }

  start_on(name, "--name {name} --data {folder} {part}")
}

pub fn start_on(machine: Str, flags: Str) -> HostProcess {
  host(machine).start_command("{tour_key} --listen {address_of(machine)} {flags}")
}

pub fn says(handset: HostProcess, text: Str, limit: Duration = 5s) -> Bool {
  becomes_true(limit, () => handset.stdout().contains(text))
}

// Like `says`, but the text has to be the whole of a line, or of several in a row.
pub fn says_line(handset: HostProcess, line: Str, limit: Duration = 5s) -> Bool {
  says(handset, "\n{line}\n", limit)
}

pub fn is_confirmed_by(handset: HostProcess, guide: Str) -> Bool {
  says(handset, "confirmed by {label(guide)}\n")
}

// Returns what a handset has printed on the lines that begin with a word, in order.
pub fn named_in(handset: HostProcess, word: Str) -> List<Text> {
  handset.stdout().lines().filter_map(line => copy try line.strip_prefix("{word}: "))
}

// Returns within a millisecond of the text being printed, where `says` may take most of a beat.
pub fn wait_until_said(handset: HostProcess, text: Str, limit: Duration = 5s) {
  for _ in 0..limit.ms() {
    if handset.stdout().contains(text) { break }
    wait(1ms)
  }

  expect handset.stdout().contains(text)
}

pub fn restart(name: Str) -> HostProcess {
  host(name).power_loss()
  switch_on(name)
}

// Types `roll`, and returns the word that it gives for one member.
pub fn standing(handset: HostProcess, name: Str) -> Text? {
  handset.type_text("roll\n")
  wait(100ms)
  named_in(handset, "roll").filter_map(line => copy try line.strip_suffix(" {label(name)}")).last()
}

// Starts Gail and the guests Ann and Bo, and returns them once the tour is under way.
pub fn set_off() -> (HostProcess, HostProcess, HostProcess) {
  (gail, ann, bo) = (switch_on("gail"), switch_on("ann"), switch_on("bo"))
  for guest in [ann, bo] { expect says(guest, "you are on the tour") }
  (gail, ann, bo)
}

// Brings Hal to a tour that has set off without him.
pub fn add_hal() -> HostProcess {
  hal = switch_on("hal")
  for name in ["gail", "ann", "bo"] { expect says_line(hal, "joined: {label(name)}") }
  hal
}

// Starts Gail, Hal, Ann and Bo together, and returns them once both guides have confirmed the rest.
pub fn set_off_with_hal() -> (HostProcess, HostProcess, HostProcess, HostProcess) {
  (gail, bo, ann, hal) = (switch_on("gail"), switch_on("bo"), switch_on("ann"), switch_on("hal"))
  for handset in [gail, ann, bo] { expect is_confirmed_by(handset, "hal") }
  for handset in [hal, ann, bo] { expect is_confirmed_by(handset, "gail") }
  (gail, hal, ann, bo)
}

// Types a command, and returns what the handset prints at once.
pub fn reply(handset: HostProcess, command: Str) -> Text {
  before = handset.stdout().size
  handset.type_text("{command}\n")
  wait(50ms)
  handset.stdout()[before..].trim()
}

pub fn cut_off(names: [Str]) {
  for name in names { partition([host(name)]) }
}

// Puts two machines out of each other's range.
pub fn keep_apart(one: Str, other: Str) {
  host(one).block_traffic_to(host(other))
  host(other).block_traffic_to(host(one))
}
