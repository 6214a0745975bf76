// An alert outlasts a restart of the guide's handset.
import server/scenarios { DiskFault, HostProcess, heal_network, host, wait }
import ./machine_helpers {
  cut_off, label, named_in, restart, says, says_line, set_off, set_off_with_hal, signed_out_by,
  standing, switch_on, wait_until_said, with_machines,
}

with scenarios

// Cuts some guests off, and returns once Gail has been alerted about them.
fn lose(gail: HostProcess, names: [Str]) {
  cut_off(names)
  for name in names { expect says_line(gail, "MISSING: {label(name)}", 40s) }
}

test "a guest who was missing before the guide's restart is found after it, once" {
  with_machines(() => {
    (gail, _, _, _) = set_off_with_hal()
    lose(gail, ["ann"])
    second = restart("gail")
    expect standing(second, "ann") == "missing"
    wait(10s)
    heal_network()
    wait(40s)
    expect named_in(second, "found") == [label("ann")] and named_in(second, "MISSING").is_empty()

    third = restart("gail")
    expect standing(third, "ann") == "present"
    wait(40s)
    expect named_in(third, "found").is_empty() and named_in(third, "MISSING").is_empty()
  })
}

test "a guide is told of missing guests who came back or signed out while the handset was off" {
  with_machines(() => {
    (gail, _, _, bo) = set_off_with_hal()
    lose(gail, ["ann", "bo"])
    host("gail").power_loss()
    heal_network()
    bo.type_text("leave\n")
    expect says(bo, signed_out_by("hal"))
    wait(5s)

    restarted = switch_on("gail")
    wait(40s)
    expect named_in(restarted, "found") == [label("ann")]
    expect named_in(restarted, "signed out") == [label("bo")]
    expect named_in(restarted, "MISSING").is_empty()
  })
}

test "a guest who stays away is missing throughout a restart, and the alert is repeated once" {
  with_machines(() => {
    (gail, _, _, _) = set_off_with_hal()
    lose(gail, ["ann"])
    restarted = restart("gail")
    for second in 0..80 {
      expect standing(restarted, "ann") == "missing"

      // The first beat is at the start, so the 60th is 29.5 seconds in.
      expect named_in(restarted, "MISSING").size == if second < 30 { 0 } else { 1 }
      wait(900ms)
    }

    expect named_in(restarted, "MISSING") == [label("ann")]
  })
}

test "a guest who was only suspected at the guide's restart is neither missing nor found" {
  with_machines(() => {
    _ = set_off_with_hal()
    cut_off(["ann"])
    wait(10s)
    restarted = restart("gail")
    expect standing(restarted, "ann") == "suspected"
    wait(10s)
    heal_network()
    wait(40s)
    expect named_in(restarted, "MISSING").is_empty() and named_in(restarted, "found").is_empty()
  })
}

// Whether the last that a guide has read about Ann, over several runs, is that she's missing.
fn is_searching_for_ann(runs: [HostProcess]) -> Bool {
  lines = runs
    .map(run => run.stdout())
    .join("")
    .lines()
    .filter(line => line.contains("\"ann\"") and not line.starts_with("roll"))
    .map(line => line.starts_with("MISSING"))
  lines.last() == true
}

// Starts Gail's handset again with nobody in range, and then brings Ann back.
fn expect_alert_outlasts_restart(gail: HostProcess) {
  cut_off(["gail"])
  host("gail").kill()
  restarted = switch_on("gail")
  word = standing(restarted, "ann")
  if is_searching_for_ann([gail, restarted]) { expect word == "missing" }

  heal_network()
  wait(5s)
  expect not is_searching_for_ann([gail, restarted]) and standing(restarted, "ann") != "missing"
}

test "whenever the guide's handset crashes, a guest is missing until the guide is told otherwise" {
  set_time_limit(120s)
  with_machines(() => {
    (gail, ann) = (switch_on("gail"), switch_on("ann"))
    expect says(ann, "you are on the tour")
    cut_off(["ann"])
    wait(30s)
    if each(false, true) { ann.type_text("leave\n") }
    simulate(only: [:crash, :power_loss], () => {
      wait(4s)
      heal_network()
      wait(2s)
    })

    if ann.exit_code() is not none { _ = switch_on("ann") }
    expect_alert_outlasts_restart(gail)
  })
}

// A save takes most of a second here, so the handset is stopped before, during and after each one.
test "on a sluggish disk too, a guest is missing until the guide is told otherwise" {
  set_time_limit(120s)
  with_machines(() => {
    (gail, ann) = (switch_on("gail"), switch_on("ann"))
    expect says(ann, "you are on the tour")
    host("gail").set_disk_fault(:slow(800ms))
    cut_off(["ann"])
    wait(30s)
    wait_until_said(gail, "MISSING")
    heal_network()
    wait(300ms * each(0..8))
    if each(false, true) { host("gail").kill() } else { host("gail").power_loss() }
    host("gail").set_disk_fault(:ok)
    expect_alert_outlasts_restart(gail)
  })
}

test "an alert and a return that couldn't be saved are saved once the disk works again" {
  with_machines(() => {
    (gail, _, _) = set_off()
    lose(gail, ["bo"])
    host("gail").set_disk_fault(each(DiskFault.full, :error, :slow(3s)))
    heal_network()
    lose(gail, ["ann"])
    expect named_in(gail, "found") == [label("bo")]
    host("gail").set_disk_fault(:ok)
    wait(15s)

    restarted = restart("gail")
    expect standing(restarted, "ann") == "missing" and standing(restarted, "bo") == "present"
    expect named_in(restarted, "found").is_empty()
  })
}
