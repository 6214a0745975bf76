// Dismissing a dead handset, with the real main on several simulated machines.
import tasks
import server/scenarios { DiskFault, HostProcess, becomes_true, heal_network, host, wait }
import ./machine_helpers {
  address_of, cut_off, guides_only, is_confirmed_by, keep_apart, label, label_at, named_in, reply,
  restart, says, says_line, set_off_with_hal, standing, start_on, switch_on, wait_until_said,
  with_machines,
}

with scenarios

const no_match = "nothing changed: nobody by that name is suspected, away or missing"
const several_matches = "nothing changed: give the name and address as roll shows them"

// Returns once the guides have been alerted.
fn lose_ann(guides: [HostProcess]) {
  host("ann").power_loss()
  for guide in guides { expect says_line(guide, "MISSING: {label("ann")}", 40s) }
}

fn join_as(name: Str, machine: Str) {
  guest = start_on(machine, "--name '{name}' --data data --join {address_of("gail")}")
  expect is_confirmed_by(guest, "gail")
}

// Types `roll`, and returns the words that it gives for all who have Ann's name and address,
// sorted.
fn standings_of_ann(handset: HostProcess) -> Text {
  reply(handset, "roll")
    .lines()
    .filter_map(line => copy try line.trim_prefix("roll: ").strip_suffix(" {label("ann")}"))
    .sorted()
    .join(" ")
}

test "a dismissed guest is signed out for everyone, isn't counted, and stays out across a restart" {
  with_machines(() => {
    (gail, hal, _, bo) = set_off_with_hal()
    lose_ann([gail, hal])
    expect reply(gail, "dismiss ann") == "signed out: {label("ann")}"
    wait(5s)
    for handset in [gail, hal, bo] {
      expect named_in(handset, "signed out") == [label("ann")]
      expect standing(handset, "ann") == "signed_out"
    }

    hal.type_text("count\n")
    expect says(hal, "count: 2 of 2 here", 1s)

    cut_off(["gail"])
    restarted = restart("gail")
    expect standing(restarted, "ann") == "signed_out"
    expect not says(restarted, "MISSING: {label("ann")}", 40s)
  })
}

test "dead handsets with one name and address are dismissed together, and their spare isn't" {
  with_machines(() => {
    (gail, _, _, _) = set_off_with_hal()
    dead = each(1, 2)
    for spare in 0..dead {
      host("ann").power_loss()
      expect is_confirmed_by(switch_on("ann", folder: "spare{spare}"), "gail")
    }

    expect becomes_true(40s, () => named_in(gail, "MISSING").size == dead)
    gail.type_text("count\n")
    expect says(gail, "count: 3 of {3 + dead} here", 12s)

    _ = reply(gail, "dismiss ann")
    expect named_in(gail, "signed out") == List.filled(dead, label("ann"))
    expect standings_of_ann(gail) == "present{" signed_out".repeat(dead)}"
    gail.type_text("count\n")
    expect says(gail, "count: 3 of 3 here", 1s) and reply(gail, "dismiss ann") == no_match
  })
}

test "a guest who is dismissed while away is left out at the end of free time" {
  with_machines(() => {
    (gail, hal, _, bo) = set_off_with_hal()
    _ = reply(gail, "free 5m")
    host("ann").power_loss()
    expect becomes_true(10s, () => standing(gail, "ann") == "away")
    expect reply(gail, "dismiss ann") == "signed out: {label("ann")}"
    wait(4m)
    for guide in [gail, hal] { expect reply(guide, "roll").contains("free time: 0m ") }
    wait(2m)
    for guide in [gail, hal] { expect named_in(guide, "count") == ["2 of 2 here"] }
    for handset in [gail, hal, bo] { expect named_in(handset, "MISSING").is_empty() }
  })
}

test "a dismissal ends each count that was only waiting for that guest" {
  with_machines(() => {
    (gail, hal, _, _) = set_off_with_hal()
    lose_ann([gail, hal])
    for guide in [gail, hal] { guide.type_text("count\n") }
    wait(2500ms)
    ending = "signed out: {label("ann")}\ncount: 2 of 2 here"
    expect reply(gail, "dismiss ann") == ending and says(hal, ending, 1s)
  })
}

test "namesakes are told apart by address, and a name has to be whole and have its capitals" {
  with_machines(() => {
    (gail, _, _, _) = set_off_with_hal()
    for machine in ["one", "two"] { join_as("Mary Lou", machine) }
    for machine in ["one", "two"] { host(machine).power_loss() }
    expect becomes_true(40s, () => named_in(gail, "MISSING").size == 2)

    (one, two) = (label_at("Mary Lou", "one"), label_at("Mary Lou", "two"))
    expect reply(gail, "dismiss Mary Lou") == several_matches
    for who in ["Mary", "mary lou", "Mary  Lou", `"Mary Lou"`] {
      expect reply(gail, "dismiss {who}") == no_match
    }

    expect reply(gail, "dismiss Mary Lou at {address_of("two")}") == no_match
    expect reply(gail, "dismiss {two}") == "signed out: {two}"
    gail.type_text("roll\n")
    expect says_line(gail, "roll: missing {one}") and says_line(gail, "roll: signed_out {two}")
    expect reply(gail, "DISMISS Mary Lou") == "signed out: {one}"
  })
}

test "any name and address can be typed back as the roll shows them" {
  with_machines(() => {
    gail = switch_on("gail")
    names: List<Text> = [" Ann ", `A "B" \ C`, "Zoë at 李", "a\tb", "\u{1b}".repeat(32)]
    for at, name in names {
      join_as(name, "guest{at}")
      host("guest{at}").power_loss()
    }

    wait(10s)
    _ = reply(gail, "roll")
    shown = named_in(gail, "roll").filter_map(line => copy try line.strip_prefix("suspected "))
    for who in shown { _ = reply(gail, "dismiss {who}") }
    expect shown.size == names.size and named_in(gail, "signed out") == shown
  })
}

test "a guide whose handset was off hears of a dismissal from a guest, and isn't alerted again" {
  with_machines(() => {
    (gail, hal, _, _) = set_off_with_hal()
    lose_ann([gail, hal])
    host("hal").power_loss()
    _ = reply(gail, "dismiss ann")
    wait(2m)
    keep_apart("gail", "hal")
    restarted = switch_on("hal")
    wait(40s)
    expect named_in(restarted, "signed out") == [label("ann")]
    expect named_in(restarted, "MISSING").is_empty()
  })
}

test "a guide who is dismissed while suspected sets off no alert, and isn't waited for" {
  with_machines(() => {
    (gail, _, _, _) = set_off_with_hal()
    host("hal").power_loss()
    expect becomes_true(10s, () => standing(gail, "hal") == "suspected")
    expect reply(gail, "dismiss hal") == "signed out: {label("hal")}"
    expect not says(gail, "MISSING", 1m)
    expect reply(gail, "leave") == "you are signed out: alerts are off until you type join"
  })
}

test "only a guide on the tour can dismiss, and only a suspect whom they name" {
  with_machines(() => {
    (gail, hal, _, bo) = set_off_with_hal()
    expect reply(gail, "dismiss") == "nothing changed: give a name, as in dismiss Ann"
    for name in ["zed", "bo", "gail"] { expect reply(gail, "dismiss {name}") == no_match }

    lose_ann([gail, hal])
    hal.type_text("leave\n")
    expect says(hal, "you are signed out")
    for handset in [bo, hal] {
      for command in ["dismiss", "dismiss ann"] { expect reply(handset, command) == guides_only }
    }

    wait(5s)
    expect standing(gail, "ann") == "missing"
    expect reply(gail, "dismissed")
      == "the commands are roll, leave, join, free, gather, count and dismiss"
  })
}

test "a dismissed handset that was only out of range, or off, comes back and is watched again" {
  with_machines(() => {
    (gail, hal, _, _) = set_off_with_hal()
    cut_off(["ann"])
    wait(10s)
    expect reply(gail, "dismiss ann") == "signed out: {label("ann")}" and says(hal, "signed out")
    if each(false, true) {
      host("ann").power_loss()
      _ = switch_on("ann")
    }

    heal_network()
    wait(5s)
    for guide in [gail, hal] {
      expect named_in(guide, "joined").count(it => it == label("ann")) == 2
    }

    lose_ann([gail, hal])
  })
}

test "when two guides dismiss a guest at the same moment, everyone is shown it once" {
  with_machines(() => {
    (gail, hal, _, bo) = set_off_with_hal()
    host("ann").power_loss()
    wait(10s)
    simulate(only: [], () => {
      _ = tasks.map([gail, hal], guide => guide.type_text("dismiss ann\n"))

      // The simulation may hold a handset for many seconds.
      for handset in [gail, hal, bo] { expect says(handset, "signed out", 1m) }
      wait(3s)
    })

    for handset in [gail, hal, bo] { expect named_in(handset, "signed out") == [label("ann")] }
  })
}

// ## Restarts

test "a dismissal is on a guide's or a guest's disk by the time it's shown, even a sluggish one" {
  with_machines(() => {
    (gail, _, _, bo) = set_off_with_hal()
    lose_ann([gail])
    name = each("gail", "bo")
    host(name).set_disk_fault(each(DiskFault.ok, :slow(800ms)))
    gail.type_text("dismiss ann\n")
    wait_until_said(if name == "gail" { gail } else { bo }, "signed out")
    host(name).power_loss()
    host(name).set_disk_fault(:ok)
    cut_off([name])
    expect standing(switch_on(name), "ann") == "signed_out"
  })
}

test "whenever the guide's handset crashes, a guest is either shown as dismissed or still missing" {
  set_time_limit(120s)
  with_machines(() => {
    (gail, ann) = (switch_on("gail"), switch_on("ann"))
    expect says(ann, "you are on the tour")
    lose_ann([gail])
    simulate(only: [:crash, :power_loss], () => {
      gail.type_text("dismiss ann\n")
      wait(1s)
    })

    restarted = restart("gail")
    word = standing(restarted, "ann")
    was_shown = [gail, restarted].any(run => named_in(run, "signed out").has(label("ann")))
    expect word == if was_shown { "signed_out" } else { "missing" }
  })
}

test "a dismissal works on a bad disk, and is saved once the disk works again" {
  with_machines(() => {
    (gail, hal, _, _) = set_off_with_hal()
    lose_ann([gail])
    host("gail").set_disk_fault(each(DiskFault.full, :error, :slow(3s)))
    gail.type_text("dismiss ann\n")
    for guide in [gail, hal] { expect says_line(guide, "signed out: {label("ann")}", 3s) }
    host("gail").set_disk_fault(:ok)
    wait(15s)
    cut_off(["gail"])
    expect standing(restart("gail"), "ann") == "signed_out"
  })
}
