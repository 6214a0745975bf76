// Free time and head counts, with the real main on several simulated machines.
import server/scenarios { HostProcess, host, partition, wait }
import ./machines { address_of, label, says, start_on, switch_on, with_machines }

with scenarios

const counting = "counting heads"
const guides_only = "nothing changed: only a guide on the tour can do that"

// Starts the guides Gail and Hal, and the guests Ann and Bo, and returns them once all are
// confirmed.
fn set_off() -> (HostProcess, HostProcess, HostProcess, HostProcess) {
  (gail, bo, ann) = (switch_on("gail"), switch_on("bo"), switch_on("ann"))
  hal = start_on("hal", "--name hal --data data --guide --join {address_of("gail")}")
  for handset in [gail, ann, bo] { expect says(handset, "confirmed by {label("hal")}") }
  for handset in [hal, ann, bo] { expect says(handset, "confirmed by {label("gail")}") }
  (gail, hal, ann, bo)
}

// Types a command, and returns what the handset prints at once.
fn reply(handset: HostProcess, command: Str) -> Text {
  before = handset.stdout().size
  handset.type_text("{command}\n")
  wait(50ms)
  handset.stdout()[before..].trim()
}

// Returns a handset's lines about free time, counts and alerts.
fn story(handset: HostProcess) -> List<Text> {
  words: List<Str> = ["free time", "count", "MISSING", "found"]
  handset.stdout()
    .lines()
    .filter(line => words.any(word => line.starts_with(word)))
    .map(line => copy line)
}

fn about(words: Str, name: Str) -> Text { "{words} {label(name).trim()}" }

test "a count finds a guest through a neighbor, names those who have gone, and is one guide's own" {
  with_machines(() => {
    (gail, hal, _, _) = set_off()
    for guide in ["gail", "hal"] {
      host(guide).block_traffic_to(host("bo"))
      host("bo").block_traffic_to(host(guide))
    }

    expect reply(gail, "count") == counting and says(gail, "count: 3 of 3 here", 2s)
    host("ann").power_loss()
    gail.type_text("count\n")
    wait(9999ms)
    expect story(gail) == [counting, "count: 3 of 3 here", counting]
    wait(1s)  // The wait for each beat only begins once the last one has sent its packets.
    expect story(gail)[3..]
      == ["count: 1 of 3 here", about("count: not here", "ann"), about("count: not here", "bo")]
    expect story(hal).is_empty()
  })
}

test "a guide who is alone counts nobody, at once" {
  with_machines(() => {
    gail = switch_on("gail")
    expect says(gail, "alerts are on") and reply(gail, "count") == "{counting}\ncount: 0 of 0 here"
  })
}

test "a guest or a guide who has signed out is refused" {
  with_machines(() => {
    (_, hal, ann, _) = set_off()
    hal.type_text("leave\n")
    wait(5s)
    for handset in [ann, hal] { expect reply(handset, "count") == guides_only }
  })
}
