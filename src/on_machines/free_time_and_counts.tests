// Free time and head counts, with the real main on several simulated machines.
import tasks
import server/scenarios { DiskFault, HostProcess, becomes_true, heal_network, host, wait }
import ./machine_helpers {
  address_of, cut_off, guides_only, keep_apart, label, named_in, reply, restart, says, says_line,
  set_off_with_hal, standing, start_on, switch_on, with_machines,
}

with scenarios

const over = "free time is over"
const go_back = "free time is over: go back to the guide"
const counting = "counting heads"

// Returns a handset's lines about free time, counts and alerts.
fn story(handset: HostProcess) -> List<Text> {
  words: List<Str> = ["free time", "count", "MISSING", "found"]
  handset.stdout()
    .lines()
    .filter(line => words.any(word => line.starts_with(word)))
    .map(line => copy line)
}

fn time_left(time: Str, giver: Str = "gail") -> Text {
  "free time: {time} left, given by {label(giver)}"
}

test "a count finds a guest through a neighbor, names those who have gone, and is one guide's own" {
  with_machines(() => {
    (gail, hal, _, _) = set_off_with_hal()
    for guide in ["gail", "hal"] { keep_apart(guide, "bo") }
    expect reply(gail, "count") == counting and says(gail, "count: 3 of 3 here", 2s)
    host("ann").power_loss()
    gail.type_text("count\n")
    wait(9999ms)
    expect story(gail) == [counting, "count: 3 of 3 here", counting]
    wait(1s)  // The wait for each beat only begins once the last one has sent its packets.
    expect story(gail)[3..]
      == ["count: 1 of 3 here", "count: not here {label("ann")}", "count: not here {label("bo")}"]
    expect story(hal).is_empty()
  })
}

test "a guide who is alone counts nobody, at once" {
  with_machines(() => {
    gail = switch_on("gail")
    expect says(gail, "alerts are on") and reply(gail, "count") == "{counting}\ncount: 0 of 0 here"
  })
}

test "a guest or a guide who has signed out is refused" {
  with_machines(() => {
    (_, hal, ann, _) = set_off_with_hal()
    hal.type_text("leave\n")
    wait(5s)
    for handset in [ann, hal] {
      for command in ["free 0s", "free 5m", "gather", "count"] {
        expect reply(handset, command) == guides_only
      }
    }
  })
}

test "a guide has to give a length from 1s to 240m, and can only gather during free time" {
  with_machines(() => {
    (gail, _, _, _) = set_off_with_hal()
    for length in ["", "45", "0s", "-5m", "1.5m", "241m", "14401s"] {
      expect reply(gail, "free {length}")
        == "nothing changed: give a time from 1s to 240m, as in free 45m"
    }

    no_free_time = "nothing changed: there is no free time"
    expect reply(gail, "gather") == no_free_time
    expect reply(gail, "free 14400s") == time_left("240m 0s")
    expect reply(gail, "free 90s") == time_left("1m 30s")
    expect reply(gail, "gather").starts_with("{over}\n{counting}")
    expect says(gail, "count: 3 of 3 here") and reply(gail, "gather") == no_free_time
  })
}

test "free time begins and ends on time, however slow the beat" {
  with_machines(() => {
    gail = start_on("gail", "--name gail --data data --guide --beat 1m")
    expect says(gail, "alerts are on")
    ann = start_on("ann", "--name ann --data data --join {address_of("gail")} --beat 1m")
    expect says(gail, "joined") and reply(gail, "free 2s") == time_left("0m 2s")
    wait(1700ms)
    expect reply(ann, "roll").ends_with("{label("gail")}\n{time_left("0m 1s")}")
    wait(250ms)
    expect story(ann) == [time_left("0m 2s"), time_left("0m 1s"), go_back]
  })
}

test "free time runs on while a handset sleeps, and one that sleeps through it shows nothing" {
  with_machines(() => {
    (gail, _, ann, bo) = set_off_with_hal()
    host("bo").pause(20s)
    _ = reply(gail, "free 10s")
    host("ann").pause(20s)
    wait(21s)
    expect story(ann) == [time_left("0m 10s"), go_back] and story(bo).is_empty()
  })
}

test "when two guides give orders at the same moment, everyone settles on one" {
  with_machines(() => {
    (gail, hal, ann, bo) = set_off_with_hal()
    simulate(only: [], () => {
      _ = tasks.map([gail, hal], guide => guide.type_text("free 5m\n"))
      wait(3s)
    })

    givers = [gail, hal, ann, bo].map(
      handset => copy (reply(handset, "roll").cut_text("given by").1 else panic("no free time"))
    )
    expect Set.of(givers).size == 1
  })
}

// ## Who is excused

test "a tour that scatters and is back in time sets off no alert, and is all counted" {
  with_machines(() => {
    (gail, hal, ann, bo) = set_off_with_hal()
    expect reply(gail, "free 5m") == time_left("5m 0s")
    cut_off(["gail", "hal", "ann", "bo"])
    wait(2m)
    away = ["ann", "bo", "hal"].map(name => "roll: away {label(name)}\n").join("")
    expect reply(gail, "roll") == "roll: 3 besides you\n{away}{time_left("3m 0s")}"
    wait(2m)
    heal_network()
    wait(2m)
    ending: List<Text> = [over, counting, "count: 3 of 3 here"]
    expect story(gail) == [time_left("5m 0s"), time_left("3m 0s")] + ending
    expect story(hal) == [time_left("5m 0s")] + ending
    for guest in [ann, bo] { expect story(guest) == [time_left("5m 0s"), go_back] }
  })
}

test "a guest who is late is named in the count, and one who stays away is reported missing" {
  with_machines(() => {
    (gail, hal, ann, bo) = set_off_with_hal()
    _ = reply(gail, "free 5m")
    cut_off(["ann", "bo"])
    wait(5m)
    for guest in [ann, bo] { expect story(guest) == [time_left("5m 0s"), go_back] }
    wait(15s)
    heal_network()
    cut_off(["ann"])
    wait(14950ms)
    counted: List<Text> = [
      time_left("5m 0s"),
      over,
      counting,
      "count: 1 of 3 here",
      "count: not here {label("ann")}",
      "count: not here {label("bo")}",
    ]
    for guide in [gail, hal] { expect story(guide) == counted }
    for guide in [gail, hal] { expect says(guide, "MISSING") }
    heal_network()
    wait(40s)
    for guide in [gail, hal] {
      expect story(guide) == counted + ["MISSING: {label("ann")}", "found: {label("ann")}"]
    }
  })
}

test "free time covers a newcomer, outlasts its giver, and isn't shown to those who have left" {
  with_machines(() => {
    (gail, hal, _, bo) = set_off_with_hal()
    _ = reply(gail, "free 5m")
    bo.type_text("leave\n")
    expect says(bo, "you are signed out")
    cy = switch_on("cy")
    expect says(cy, "you are on the tour")
    gail.type_text("leave\n")
    expect says(gail, "you are signed out")
    cut_off(["cy"])
    wait(2m)
    expect standing(hal, "cy") == "away" and standing(gail, "cy") == "suspected"
    heal_network()
    wait(4m)
    expect story(hal)[2..] == [over, counting, "count: 2 of 2 here"]
    expect story(cy) is [first, last] and first.starts_with("free time: ") and last == go_back
    for gone in [gail, bo] { expect story(gone) == [time_left("5m 0s")] }
  })
}

test "a missing guest who is dismissed in free time, and comes back, is excused from then on" {
  with_machines(() => {
    (gail, hal, _, _) = set_off_with_hal()
    cut_off(["ann"])
    for guide in [gail, hal] { expect says_line(guide, "MISSING: {label("ann")}", 40s) }
    for command in ["free 10m", "dismiss ann"] { _ = reply(gail, command) }
    expect says_line(hal, "signed out: {label("ann")}")
    heal_network()
    for guide in [gail, hal] {
      expect becomes_true(10s, () => named_in(guide, "joined").count(it => it == label("ann")) == 2)
    }

    cut_off(["ann"])
    wait(1m)
    for guide in [gail, hal] {
      expect standing(guide, "ann") == "away" and named_in(guide, "MISSING") == [label("ann")]
    }
  })
}

test "a guest who was missing in one free time, and found after it, is excused in the next" {
  with_machines(() => {
    (gail, hal, _, _) = set_off_with_hal()
    cut_off(["ann"])
    expect says_line(gail, "MISSING: {label("ann")}", 40s)
    _ = reply(gail, "free 5s")
    expect says(gail, over, 6s)
    heal_network()
    expect says_line(gail, "found: {label("ann")}", 10s)
    wait(10s)
    _ = reply(hal, "free 5m")
    cut_off(["ann"])
    wait(50s)
    for guide in [gail, hal] {
      expect standing(guide, "ann") == "away" and named_in(guide, "MISSING") == [label("ann")]
    }
  })
}

// ## Restarts

test "a guest who was already suspected isn't excused until they're found, even by a restart" {
  with_machines(() => {
    (gail, _, _, _) = set_off_with_hal()
    cut_off(["ann"])
    expect becomes_true(10s, () => standing(gail, "ann") == "suspected")
    _ = reply(gail, "free 10m")
    cut_off(["bo"])
    is_alerted = each(true, false)
    if is_alerted {
      expect not says(gail, "MISSING", 28s) and says_line(gail, "MISSING: {label("ann")}", 3s)
    } else {
      wait(10s)
    }

    restarted = restart("gail")
    expect says(restarted, "free time: 9m ")
    expect standing(restarted, "ann") == if is_alerted { "missing" } else { "suspected" }
    expect standing(restarted, "bo") == "away"
    wait(40s)
    heal_network()
    cut_off(["bo"])
    expect says(restarted, "found")
    cut_off(["ann"])
    wait(8m)
    expect says(restarted, over, 2m)
    expect story(restarted)[3..]
      == ["MISSING: {label("ann")}", "found: {label("ann")}", over, counting]
  })
}

test "a guide whose handset was off at the end is shown it once, and counts and searches" {
  with_machines(() => {
    (gail, _, _, _) = set_off_with_hal()
    _ = reply(gail, "free 2m")
    cut_off(["ann"])
    wait(1m)
    host("gail").power_loss()
    wait(4m)
    second = switch_on("gail")
    wait(30s)
    expect story(second) == [over, counting, "count: 2 of 3 here", "count: not here {label("ann")}"]
    expect says_line(second, "MISSING: {label("ann")}", 2s)

    third = restart("gail")
    wait(40s)
    expect story(third) == ["MISSING: {label("ann")}"]
  })
}

// Gail gives 20 seconds, and Ann wanders off. Hal is off from 10 s to 27 s, and so misses each
// command, which comes with its time. Returns the guides once he has started again.
fn while_hal_is_off(commands: [(Duration, Str)]) -> (HostProcess, HostProcess) {
  (gail, hal, _, _) = set_off_with_hal()
  gail.type_text("free 20s\n")
  wait(100ms)
  cut_off(["ann"])
  wait(9800ms)
  expect standing(hal, "ann") == "away"
  host("hal").power_loss()
  var now = 10s
  for (at, command) in commands {
    wait(at - now)
    now = at
    gail.type_text("{command}\n")
  }

  wait(27s - now)
  (gail, switch_on("hal"))
}

test "a guide who was off for several extensions keeps a guest away until the last has ended" {
  with_machines(() => {
    var commands: List<(Duration, Str)> = [(14s, "free 10m"), (24s, "free 15m")]
    if each(false, true) { commands.push((25s, "free 15m")) }
    (gail, hal) = while_hal_is_off(commands)
    wait(14m + 50s)
    for guide in [gail, hal] {
      expect standing(guide, "ann") == "away" and named_in(guide, "MISSING").is_empty()
    }

    for guide in [gail, hal] { expect says_line(guide, "MISSING: {label("ann")}", 45s) }
  })
}

test "a guide who was off when free time lapsed is alerted, though a new one has begun" {
  with_machines(() => {
    var commands: List<(Duration, Str)> = [(22s, "free 10m")]
    if each(false, true) { commands.push((24s, "free 15m")) }
    (gail, hal) = while_hal_is_off(commands)
    wait(45s)
    for guide in [gail, hal] { expect named_in(guide, "MISSING") == [label("ann")] }
  })
}

test "a guest who restarts out of range is shown the time left, or the ending that they missed" {
  with_machines(() => {
    (gail, _, _, _) = set_off_with_hal()
    _ = reply(gail, "free 1m")
    cut_off(["ann"])
    for expected in [time_left("0m 20s"), go_back, ""] {
      host("ann").power_loss()
      wait(40s)
      ann = switch_on("ann")
      wait(1s)
      expect story(ann).join("\n") == expected
    }
  })
}

test "whenever the guide's handset crashes, a free time that it showed ends, and then it alerts" {
  set_time_limit(120s)
  with_machines(() => {
    (gail, ann) = (switch_on("gail"), switch_on("ann"))
    expect says(ann, "you are on the tour")
    host("ann").power_loss()
    commands = each(["free 2s", "roll"], ["free 20s", "gather"])
    simulate(only: [:crash, :power_loss], () => {
      for command in commands {
        gail.type_text("{command}\n")
        wait(1500ms)
      }
    })

    restarted = restart("gail")
    wait(55s)
    lines = story(gail) + story(restarted)
    if lines.find_last_where(line => line.starts_with("free time: ")) is some(last_shown) {
      expect lines.find(over) is some(first_ending) and first_ending > last_shown
    }

    expect lines.last() == "MISSING: {label("ann")}"
  })
}

test "a free time that's given as the handset shuts down is saved before it's shown" {
  with_machines(() => {
    (gail, _, _, _) = set_off_with_hal()
    cut_off(["gail"])
    wait(100ms)
    gail.type_text("free 5m\nfree 9m\n")
    gail.signal(:term)
    expect gail.wait_for_exit(1s) == 0 and story(gail).last() == time_left("9m 0s")
    expect says(switch_on("gail"), time_left("9m 0s"))
  })
}

test "free time works on a bad disk, and is saved once the disk works again" {
  with_machines(() => {
    (gail, _, ann, _) = set_off_with_hal()
    host("gail").set_disk_fault(each(DiskFault.full, :error, :slow(3s)))
    gail.type_text("free 5m\n")
    expect says(ann, "free time: ", 2s)
    cut_off(["gail"])
    expect not says(gail, "MISSING", 40s)
    host("gail").set_disk_fault(:ok)
    wait(15s)
    expect standing(restart("gail"), "ann") == "away"
  })
}
