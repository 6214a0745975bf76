// A guide who comes to relieve another, with the real main on several simulated machines.
import server/scenarios { HostProcess, becomes_true, heal_network, host, wait }
import ./machine_helpers {
  cut_off, keep_apart, label, named_in, reply, restart, says, says_line, set_off_with_hal, standing,
  switch_on, wait_until_said, with_machines,
}

with scenarios

// Returns Gail once Ann is missing, free time has begun and Bo has wandered off.
fn lose_ann_before_free_time() -> HostProcess {
  (gail, ann, bo) = (switch_on("gail"), switch_on("ann"), switch_on("bo"))
  _ = host("hal")  // A partition only covers the machines that have been named.
  for guest in [ann, bo] { expect says(guest, "you are on the tour") }
  cut_off(["ann"])
  expect says_line(gail, "MISSING: {label("ann")}", 40s)
  _ = reply(gail, "free 240m")
  cut_off(["bo"])
  gail
}

type Turn = nothing | restart | free

test "a relief guide is alerted about a guest who was missing before free time, and no other" {
  with_machines(() => {
    gail = lose_ann_before_free_time()
    var hal = switch_on("hal")
    if each(false, true) {
      wait_until_said(gail, "joined: {label("hal")}\n")
      gail.type_text("leave\n")
      wait_until_said(gail, "you are signed out")
      host("gail").power_loss()
    }

    turn = each(Turn.all)
    if turn is not :nothing { wait(10s) }
    if turn is :free { hal.type_text("free 200m\n") }
    if turn is :restart { hal = restart("hal") }

    wait(1m)
    expect named_in(hal, "MISSING") == [label("ann")]
    expect standing(hal, "ann") == "missing" and standing(hal, "bo") == "away"
  })
}

test "a relief guide excuses a guest who was found, and has wandered off again" {
  with_machines(() => {
    gail = lose_ann_before_free_time()
    heal_network()
    cut_off(["bo"])
    expect says_line(gail, "found: {label("ann")}")
    cut_off(["ann"])
    hal = switch_on("hal")
    expect becomes_true(10s, () => standing(hal, "ann") == "away")
    expect not says(hal, "MISSING", 2m) and standing(hal, "ann") == "away"
  })
}

// ## Signing out

test "a guide who didn't give the free time only hands over her search if she extends it" {
  with_machines(() => {
    (gail, first_hal, _, _) = set_off_with_hal()
    first_hal.type_text("leave\n")
    expect says(first_hal, "you are signed out, confirmed")
    for name in ["hal", "ann"] { host(name).power_loss() }
    expect says_line(gail, "MISSING: {label("ann")}", 40s)

    cut_off(["hal"])
    hal = switch_on("hal")
    hal.type_text("join\nfree 240m\n")
    expect says(hal, "free time: ")
    heal_network()
    expect says(gail, "free time: ", 10s)
    extends = each(false, true)
    gail.type_text(if extends { "free 239m\nleave\n" } else { "leave\n" })
    wait_until_said(gail, "you are signed out, confirmed")
    host("gail").power_loss()
    wait(1m)
    expect named_in(hal, "MISSING") == if extends { [label("ann")] } else { [] }
    expect standing(hal, "ann") == if extends { "missing" } else { "away" }
  })
}

// Gail's roll has 56 others besides, who went home while Hal's handset was off.
test "a guide is only signed out once her dismissal is on the other guide's disk" {
  set_time_limit(120s)
  with_machines(() => {
    (gail, _, _, _) = set_off_with_hal()
    host("hal").power_loss()
    for at in 0..56 {
      guest = switch_on("guest{at}")
      wait_until_said(guest, "listening")
      guest.type_text("leave\n")
      expect says(guest, "you are signed out")
      host("guest{at}").power_loss()
    }

    _ = switch_on("hal")
    cut_off(["gail"])
    host("ann").power_loss()
    expect becomes_true(10s, () => standing(gail, "ann") is "suspected" | "missing")
    gail.type_text("dismiss ann\nleave\n")
    wait(1m)

    host("hal").set_disk_fault(:error)
    heal_network()
    keep_apart("gail", "hal")
    expect not says(gail, "you are signed out", each(1ms, 40s))
    host("hal").set_disk_fault(:ok)
    wait_until_said(gail, "you are signed out, confirmed by {label("hal")}\n", 30s)
    for name in ["gail", "hal"] { host(name).power_loss() }
    cut_off(["hal"])
    hal = switch_on("hal")
    expect standing(hal, "ann") == "signed_out"
    expect named_in(hal, "roll").count(line => line.starts_with("signed_out")) == 58
  })
}

test "a full roll is handed over through one neighbor in 60 beats, on disks that only just work" {
  set_time_limit(120s)
  with_machines(() => {
    (gail, _, _, _) = set_off_with_hal()
    cut_off(["hal", "bo"])
    host("ann").power_loss()
    for at in 0..246 {
      wait_until_said(switch_on("guest{at}"), "listening")
      for name in ["hal", "bo"] { host("guest{at}").block_traffic_to(host(name)) }
      wait(50ms)
      host("guest{at}").power_loss()
    }

    gail.type_text("leave\n")
    wait(1m)
    expect says(gail, "the roll is full")
    for name in ["gail", "hal", "bo"] { host(name).set_disk_fault(:slow(900ms)) }
    heal_network()
    keep_apart("gail", "hal")
    expect says_line(gail, "you are signed out, confirmed by {label("hal")}", 30s)
  })
}
