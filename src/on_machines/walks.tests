// These tests run the real main on several simulated machines at once.
import tasks
import server/scenarios { DiskFault, HostProcess, becomes_true, heal_network, host, wait }
import ./machine_helpers {
  add_hal, address_of, cut_off, is_confirmed_by, keep_apart, label, label_at, named_in, reply,
  restart, says, says_line, set_off, set_off_with_hal, standing, start_on, switch_on, tour_key,
  wait_until_said, with_machines,
}

with scenarios

test "guests join through anyone, even before the guide has started" {
  with_machines(() => {
    ann = switch_on("ann")
    bo = switch_on("bo", through: "ann")
    expect says_line(ann, "joined: {label("bo")}") and not says(bo, "you are on the tour")

    gail = switch_on("gail")
    expect says_line(gail, "joined: {label("ann")}") and says_line(gail, "joined: {label("bo")}")
    for guest in [ann, bo] {
      expect says_line(guest, "you are on the tour, confirmed by {label("gail")}")
    }
  })
}

test "the guide is alerted about half a minute after a guest is lost, and told when they're back" {
  with_machines(() => {
    (gail, _, _) = set_off()
    cut_off(["ann"])
    expect not says(gail, "MISSING", 30s) and says_line(gail, "MISSING: {label("ann")}")
    heal_network()
    expect says_line(gail, "found: {label("ann")}")
      and not says(gail, "MISSING: {label("bo")}", 40s)
  })
}

test "in README.md's example, the guide sees five lines and no others" {
  with_machines(() => {
    (gail, ann) = (switch_on("gail"), switch_on("ann"))
    expect says(ann, "you are on the tour")
    ann.signal(:int)
    wait(1m)
    _ = switch_on("ann")
    wait(1m)
    expect gail.stdout() == """
      listening on {address_of("gail")}
      you are guiding: alerts are on
      joined: {label("ann")}
      MISSING: {label("ann")}
      found: {label("ann")}

      """
  })
}

test "a guest who is only in range of a neighbor sets off no alert" {
  with_machines(() => {
    (gail, _, _) = set_off()
    keep_apart("gail", "ann")
    expect not says(gail, "MISSING", 1m)
  })
}

test "a guest whose handset restarts in time sets off no alert" {
  with_machines(() => {
    (gail, _, _) = set_off()
    host("ann").power_loss()
    wait(20s)
    expect says(switch_on("ann"), "you are on the tour") and not says(gail, "MISSING", 40s)
  })
}

test "a guide whose handset restarts is still alerted about guests whom nobody else knew" {
  with_machines(() => {
    _ = set_off()
    for name in ["gail", "ann", "bo"] { host(name).power_loss() }
    gail = switch_on("gail")
    expect says_line(gail, "MISSING: {label("ann")}", 35s)
      and says_line(gail, "MISSING: {label("bo")}")
  })
}

test "time that the guide's handset spends asleep doesn't count against a guest" {
  with_machines(() => {
    (gail, _, _) = set_off()
    cut_off(["ann"])
    wait(10s)
    host("gail").pause(40s)
    wait(45s)
    heal_network()
    expect not says(gail, "MISSING", 40s)
  })
}

test "a guest who signs out stays out across restarts, until they type join" {
  with_machines(() => {
    (gail, ann, _) = set_off()
    ann.type_text("leave\n")
    expect says_line(ann, "you are signed out, confirmed by {label("gail")}")
    expect says_line(gail, "signed out: {label("ann")}")
    for name in ["gail", "ann", "bo"] { host(name).power_loss() }

    restarted_gail = switch_on("gail")
    expect says_line(restarted_gail, "MISSING: {label("bo")}", 35s)
    expect not says(restarted_gail, label("ann"))

    restarted_ann = switch_on("ann")
    expect says(restarted_ann, "you are signed out, confirmed")
    restarted_ann.type_text("join\n")
    expect says_line(restarted_gail, "joined: {label("ann")}")
  })
}

test "whenever the guide's handset crashes, a sign-out that it confirmed is still on its roll" {
  with_machines(() => {
    (_, ann, _) = set_off()
    host("bo").power_loss()  // Nobody is left to remind the guide.
    is_confirmed = simulate(only: [:crash, :power_loss], () => {
      ann.type_text("leave\n")
      says(ann, "you are signed out, confirmed", 2s)
    })

    for name in ["gail", "ann"] { host(name).power_loss() }
    gail = switch_on("gail")
    gail.type_text("roll\n")
    if is_confirmed { expect says_line(gail, "roll: signed_out {label("ann")}") }
  })
}

test "a handset that shuts down hasn't signed out" {
  with_machines(() => {
    (gail, ann, _) = set_off()
    ann.signal(:term)
    expect ann.wait_for_exit(1s) == 0 and says_line(gail, "MISSING: {label("ann")}", 35s)
  })
}

test "the roll shows how everyone stands" {
  with_machines(() => {
    (gail, ann, _) = set_off()
    ann.type_text("leave\n")
    cut_off(["bo"])
    expect says(gail, "MISSING", 35s)
    gail.type_text("roll\n")
    expect says_line(
      gail,
      "roll: 2 besides you\nroll: signed_out {label("ann")}\nroll: missing {label("bo")}",
    )
  })
}

test "a handset carries on after bad commands, and after its input ends" {
  with_machines(() => {
    (gail, ann, _) = set_off()
    ann.type_text("{"x".repeat(1000)}\n\nlunch\njoin\n RO")
    wait(1s)
    ann.type_text("LL")
    ann.close_input()
    help = "the commands are roll, leave, join, free, gather, count and dismiss\n"
    expect says(ann, "{help}{help}nothing changed: you have already done that\nroll: 2 besides you")
    expect not says(gail, "MISSING", 40s)
  })
}

test "a guide whose output is closed goes on answering and confirming" {
  with_machines(() => {
    (gail, _, _) = set_off()
    hal = add_hal()
    gail.close_output()
    gail.type_text("roll\n")
    expect is_confirmed_by(switch_on("cy"), "gail") and not says(hal, "MISSING", 40s)
  })
}

test "a bad disk causes no false alert, and hides no true one" {
  with_machines(() => {
    (gail, _, _) = set_off()
    fault = each(DiskFault.full, :error, :slow(5m))
    for name in ["gail", "ann"] { host(name).set_disk_fault(fault) }
    cut_off(["ann", "bo"])
    wait(10s)
    heal_network()
    cut_off(["bo"])
    expect says_line(gail, "MISSING: {label("bo")}", 30s)
      and not says(gail, "MISSING: {label("ann")}", 30s)
  })
}

test "what couldn't be saved is saved once the disk works again" {
  with_machines(() => {
    (gail, ann, _) = set_off()
    host("gail").set_disk_fault(each(DiskFault.full, :error, :slow(3s)))
    ann.type_text("leave\n")
    expect says_line(gail, "signed out: {label("ann")}")
    host("gail").set_disk_fault(:ok)
    wait(15s)
    for name in ["gail", "ann", "bo"] { host(name).power_loss() }

    restarted_gail = switch_on("gail")
    restarted_gail.type_text("roll\n")
    expect says_line(restarted_gail, "roll: signed_out {label("ann")}")
  })
}

test "a guide confirms no join or sign-out that a restart would lose, until the disk works again" {
  with_machines(() => {
    (gail, ann, _) = set_off()
    host("gail").set_disk_fault(each(DiskFault.full, :error, :slow(30s)))
    ann.type_text("leave\n")
    cy = switch_on("cy")
    expect says_line(gail, "signed out: {label("ann")}")
      and says_line(gail, "joined: {label("cy")}")
    expect not says(ann, "you are signed out", 10s) and not says(cy, "you are on the tour")

    host("gail").set_disk_fault(:ok)
    expect says(ann, "you are signed out", 30s) and says(cy, "you are on the tour", 30s)
    for name in ["gail", "ann", "bo", "cy"] { host(name).power_loss() }
    restarted_gail = switch_on("gail")
    wait(40s)
    expect named_in(restarted_gail, "MISSING").sorted() == [label("bo"), label("cy")]
  })
}

test "a guest whose disk lost their latest numbers still clears a suspicion" {
  with_machines(() => {
    (gail, ann, _) = set_off()
    host("ann").set_disk_fault(:error)
    ann.type_text("leave\njoin\nleave\njoin\n")
    wait(10s)
    host("ann").power_loss()
    host("ann").set_disk_fault(:ok)
    wait(10s)
    expect says(switch_on("ann"), "you are on the tour") and not says(gail, "MISSING", 40s)
  })
}

test "guests who join and sign out at the same moment are all heard" {
  with_machines(() => {
    (gail, ann, bo) = set_off()
    simulate(only: [], () => {
      _ = tasks.map([ann, bo], guest => guest.type_text("leave\n"))
      newcomers = tasks.map(["cy", "di"], name => switch_on(name, through: "ann"))
      for guest in [ann, bo] { expect says(guest, "you are signed out") }

      // The simulation may hold a new process for many seconds before it opens its files.
      for guest in newcomers {
        expect says(guest, "listening", 1m) and says(guest, "you are on the tour")
      }
    })

    for name in ["ann", "bo"] { expect says_line(gail, "signed out: {label(name)}") }
    for name in ["cy", "di"] { expect says_line(gail, "joined: {label(name)}") }
  })
}

test "a guide with a sluggish disk keeps up with a crowd that arrives at once" {
  with_machines(() => {
    gail = switch_on("gail")
    expect says(gail, "alerts are on")
    host("gail").set_disk_fault(:slow(900ms))
    crowd = List.filled_by(20, i => switch_on("guest{i}"))
    wait(6s)
    expect crowd.all(guest => guest.stdout().contains("you are on the tour"))

    for guest in crowd[..15] { guest.type_text("leave\n") }
    wait(6s)
    expect crowd[..15].all(guest => guest.stdout().contains("you are signed out"))
    expect not says(gail, "MISSING", 35s)
  })
}

test "each of two guides is alerted about a lost guest, and told when they're back" {
  with_machines(() => {
    (gail, _, bo) = set_off()
    hal = add_hal()
    cut_off(["ann"])
    wait(40s)
    heal_network()
    wait(40s)
    for guide in [gail, hal] {
      expect named_in(guide, "MISSING") == [label("ann")]
      expect named_in(guide, "found") == [label("ann")]
    }

    expect named_in(bo, "MISSING").is_empty() and named_in(bo, "found").is_empty()
  })
}

test "a guide is alerted about the other guide, and guests aren't" {
  with_machines(() => {
    (gail, ann, _) = set_off()
    hal = add_hal()
    cut_off(["gail"])
    wait(40s)
    expect named_in(hal, "MISSING") == [label("gail")]
    expect named_in(gail, "MISSING").sorted() == [label("ann"), label("bo"), label("hal")]
    expect named_in(ann, "MISSING").is_empty()
  })
}

test "when one guide signs out, just the other gives alerts and confirmations" {
  with_machines(() => {
    (gail, _, bo) = set_off()
    hal = add_hal()
    gail.type_text("leave\n")
    expect says(gail, "alerts are off") and says_line(hal, "signed out: {label("gail")}")

    bo.type_text("leave\n")
    cut_off(["ann"])
    wait(40s)
    expect says_line(bo, "you are signed out, confirmed by {label("hal")}")
    expect not says(bo, "you are signed out, confirmed by {label("gail")}")
    expect named_in(hal, "MISSING") == [label("ann")] and named_in(gail, "MISSING").is_empty()
  })
}

test "a sign-out that one guide confirmed reaches the other after the guest has switched off" {
  with_machines(() => {
    (gail, ann, _) = set_off()
    hal = add_hal()
    cut_off(["hal"])
    ann.type_text("leave\n")
    expect says_line(ann, "you are signed out, confirmed by {label("gail")}")
    host("ann").power_loss()
    wait(20s)
    heal_network()
    wait(40s)
    for guide in [gail, hal] {
      expect named_in(guide, "signed out") == [label("ann")]
      expect named_in(guide, "MISSING").is_empty()
    }
  })
}

test "a lost guest isn't hidden by a namesake who answers, restarts or signs out" {
  with_machines(() => {
    (gail, _, _) = set_off()
    flags = "--name ann --data data --join {address_of("gail")}"
    namesake = start_on("other", flags)
    expect says(namesake, "you are on the tour")
    cut_off(["ann"])
    wait(10s)

    action = each("answers", "restarts", "signs out")
    if action == "signs out" { namesake.type_text("leave\n") }
    if action == "restarts" {
      host("other").power_loss()
      _ = start_on("other", flags)
    }

    wait(1m)
    expect named_in(gail, "MISSING") == [label("ann")] and named_in(gail, "found").is_empty()
    gail.type_text("roll\n")
    status = if action == "signs out" { "signed_out" } else { "present" }
    expect says_line(gail, "roll: missing {label("ann")}")
    expect says_line(gail, "roll: {status} {label_at("ann", machine: "other")}")
  })
}

test "a guest who starts again with a new name and port is the same member, and causes no line" {
  with_machines(() => {
    (gail, ann) = (switch_on("gail"), switch_on("ann"))
    expect says(ann, "you are on the tour")
    before = gail.stdout()
    host("ann").power_loss()
    moved = "{host("ann").address()}:7001"
    anne = host("ann").start_command(
      "{tour_key} --listen {moved} --name Anne --data data --join {address_of("gail")}"
    )
    expect says(anne, "you are on the tour, confirmed")
    wait(1m)
    expect gail.stdout() == before
    expect reply(gail, "roll") == "roll: 1 besides you\nroll: present \"Anne\" at {moved}"
  })
}

test "a second handset on a folder that's in use exits with 3, and the first goes on working" {
  with_machines(() => {
    gail = switch_on("gail")
    expect says(gail, "alerts are on")
    second = host("gail").start_command(
      "{tour_key} --listen {host("gail").address()}:7001 --name gail --data data --guide"
    )
    expect second.wait_for_exit(1m) == 3 and second.stdout().is_empty()
    expect is_confirmed_by(switch_on("ann"), "gail") and says(gail, "joined")
  })
}

test "a guest who loses their folder joins as someone new, and their old self is reported missing" {
  with_machines(() => {
    (gail, _, _) = set_off()
    host("ann").power_loss()
    expect says(switch_on("ann", folder: "empty"), "you are on the tour")
    wait(80s)
    expect named_in(gail, "joined").count(it => it == label("ann")) == 2
    expect named_in(gail, "MISSING") == [label("ann")] and named_in(gail, "found").is_empty()

    gail.type_text("roll\n")
    expect says(gail, "roll: 3 besides you")
    for status in ["missing", "present"] { expect says_line(gail, "roll: {status} {label("ann")}") }
  })
}

test "a guide who loses their folder gets the roll back from the guests" {
  with_machines(() => {
    (_, ann, _) = set_off()
    wait(5s)  // Ann hears of Bo.
    for name in ["gail", "bo"] { host(name).power_loss() }
    gail = switch_on("gail", folder: "empty")
    wait(40s)
    expect named_in(gail, "MISSING").sorted() == [label("bo"), label("gail")]

    ann.type_text("leave\n")
    expect says_line(ann, "you are signed out, confirmed by {label("gail")}")
  })
}

test "a sign-out is confirmed by a guide who was away, though the guest's contact has gone home" {
  with_machines(() => {
    (gail, _, bo) = set_off()
    cy = switch_on("cy", through: "bo")
    expect says(cy, "you are on the tour")
    bo.type_text("leave\n")
    expect says_line(cy, "signed out: {label("bo")}")
    host("bo").power_loss()
    gail.type_text("leave\n")
    expect says_line(cy, "signed out: {label("gail")}")
    cy.type_text("leave\n")
    wait(5s)

    // Gail hears of it from Ann, and so has no reason to ping Cy.
    cut_off(["cy"])
    keeps_folder = each(true, false)
    if keeps_folder {
      gail.type_text("join\n")
    } else {
      host("gail").power_loss()
      _ = start_on("gail", "--name gail --data empty --guide --join {address_of("ann")}")
    }

    wait(5s)
    heal_network()
    expect says_line(cy, "you are signed out, confirmed by {label("gail")}", 10s)
  })
}

test "a guest and a guide who both come back from signing out find each other again" {
  with_machines(() => {
    (gail, bo) = (switch_on("gail"), switch_on("bo"))
    cy = switch_on("cy", through: "bo")
    expect says(cy, "you are on the tour")
    bo.type_text("leave\n")
    expect says_line(cy, "signed out: {label("bo")}")
    host("bo").power_loss()  // Cy's contact has gone home.
    gail.type_text("leave\n")
    expect says_line(cy, "signed out: {label("gail")}")
    cy.type_text("leave\n")
    expect says_line(gail, "signed out: {label("cy")}", 10s)

    for handset in [cy, gail] { handset.type_text("join\n") }
    wait(10s)
    expect cy.stdout().count("you are on the tour") == 2
    cut_off(["cy"])
    expect says_line(gail, "MISSING: {label("cy")}", 35s)
  })
}

test "a guide who takes over again watches a guest who came back while they were signed out" {
  with_machines(() => {
    (gail, ann) = (switch_on("gail"), switch_on("ann"))
    hal = switch_on("hal")
    expect is_confirmed_by(ann, "hal") and is_confirmed_by(ann, "gail")
    ann.type_text("leave\n")
    expect says_line(gail, "signed out: {label("ann")}")
    gail.type_text("leave\n")
    expect says(gail, "you are signed out, confirmed")

    // Gail is away at lunch while Ann comes back, and Hal goes home.
    cut_off(["gail"])
    ann.type_text("join\n")
    wait(10s)
    expect ann.stdout().count("you are on the tour, confirmed by {label("hal")}") == 2
    hal.type_text("leave\n")
    expect says_line(ann, "signed out: {label("hal")}")
    host("hal").power_loss()

    heal_network()
    gail.type_text("join\n")
    wait(10s)
    cut_off(["ann"])
    wait(40s)
    expect named_in(gail, "MISSING") == [label("ann")]
  })
}

// ## A guide who signs out

const handing_over =
  "you are signing out: alerts are off, but keep this handset on until another guide confirms it"

const alerts_off = "you are signed out: alerts are off until you type join"

// Returns the lines in which a handset has said that it's signing out, or has signed out.
fn sign_out_lines(handset: HostProcess) -> List<Text> {
  handset.stdout().lines().filter(line => line.starts_with("you are sign")).map(line => copy line)
}

fn signed_out_by(guide: Str) -> Text { "you are signed out, confirmed by {label(guide)}" }

test "a guide who signs out out of range is kept waiting, across a restart, until it's confirmed" {
  with_machines(() => {
    (_, hal, _, _) = set_off_with_hal()
    cut_off(["hal"])
    hal.type_text("leave\n")
    wait(50s)
    expect sign_out_lines(hal) == [handing_over] and named_in(hal, "MISSING").is_empty()

    restarted = restart("hal")
    wait(5s)
    expect sign_out_lines(restarted) == [handing_over]
    heal_network()
    wait(5s)
    expect sign_out_lines(restarted) == [handing_over, signed_out_by("gail")]
  })
}

test "a guide who switches off as soon as they're signed out isn't reported missing" {
  with_machines(() => {
    (gail, hal, _, _) = set_off_with_hal()
    hal.type_text("leave\n")
    wait_until_said(hal, "you are signed out")
    host("hal").power_loss()
    wait(100s)
    expect named_in(gail, "signed out") == [label("hal")] and named_in(gail, "MISSING").is_empty()
  })
}

test "two guides who sign out apart stop waiting when they hear of each other" {
  with_machines(() => {
    (gail, hal, _, _) = set_off_with_hal()
    cut_off(["gail", "hal"])
    for guide in [gail, hal] { guide.type_text("leave\n") }
    wait(10s)
    for guide in [gail, hal] { expect sign_out_lines(guide) == [handing_over] }

    heal_network()
    wait(20s)
    for guide in [gail, hal] { expect sign_out_lines(guide) == [handing_over, alerts_off] }
  })
}

test "the last guide to sign out doesn't wait, and the first isn't told again" {
  with_machines(() => {
    (gail, hal, _, _) = set_off_with_hal()
    hal.type_text("leave\n")
    expect says(hal, signed_out_by("gail"))
    gail.type_text("leave\n")
    wait(10ms)
    expect sign_out_lines(gail) == [alerts_off]

    expect says_line(hal, "signed out: {label("gail")}", 10s)
    expect sign_out_lines(gail) == [alerts_off]
    expect sign_out_lines(hal) == [handing_over, signed_out_by("gail")]
  })
}

test "a tour's only guide is signed out at once, and again at a restart" {
  with_machines(() => {
    (gail, _, _) = set_off()
    gail.type_text("leave\n")
    wait(10ms)
    expect sign_out_lines(gail) == [alerts_off]

    restarted = restart("gail")
    wait(5s)
    expect sign_out_lines(restarted) == [alerts_off]
  })
}

test "a guide waits for one who is suspected or missing, until they type join" {
  with_machines(() => {
    (gail, hal, _, _) = set_off_with_hal()
    cut_off(["hal"])
    wait(each(10s, 40s))
    for guide in [gail, hal] { guide.type_text("leave\n") }
    hal.type_text("join\n")
    expect says(hal, "{handing_over}\nyou are guiding: alerts are on")

    heal_network()
    expect says_line(hal, "signed out: {label("gail")}") and says(gail, signed_out_by("hal"))
    expect sign_out_lines(hal) == [handing_over]
  })
}

// ## An alert and a restart

// Cuts some guests off, and returns once Gail has been alerted about them.
fn lose(gail: HostProcess, names: [Str]) {
  cut_off(names)
  for name in names { expect says_line(gail, "MISSING: {label(name)}", 40s) }
}

test "a guest who was missing before the guide's restart is found after it, once" {
  with_machines(() => {
    (gail, _, _, _) = set_off_with_hal()
    lose(gail, ["ann"])
    second = restart("gail")
    expect standing(second, "ann") == "missing"
    wait(10s)
    heal_network()
    wait(40s)
    expect named_in(second, "found") == [label("ann")] and named_in(second, "MISSING").is_empty()

    third = restart("gail")
    expect standing(third, "ann") == "present"
    wait(40s)
    expect named_in(third, "found").is_empty() and named_in(third, "MISSING").is_empty()
  })
}

test "a guide is told of missing guests who came back or signed out while the handset was off" {
  with_machines(() => {
    (gail, _, _, bo) = set_off_with_hal()
    lose(gail, ["ann", "bo"])
    host("gail").power_loss()
    heal_network()
    bo.type_text("leave\n")
    expect says(bo, signed_out_by("hal"))
    wait(5s)

    restarted = switch_on("gail")
    wait(40s)
    expect named_in(restarted, "found") == [label("ann")]
    expect named_in(restarted, "signed out") == [label("bo")]
    expect named_in(restarted, "MISSING").is_empty()
  })
}

test "a guest who stays away is missing throughout a restart, and the alert is repeated once" {
  with_machines(() => {
    (gail, _, _, _) = set_off_with_hal()
    lose(gail, ["ann"])
    restarted = restart("gail")
    for second in 0..80 {
      expect standing(restarted, "ann") == "missing"

      // The first beat is at the start, so the 60th is 29.5 seconds in.
      expect named_in(restarted, "MISSING").size == if second < 30 { 0 } else { 1 }
      wait(900ms)
    }

    expect named_in(restarted, "MISSING") == [label("ann")]
  })
}

test "a guest who was only suspected at the guide's restart is neither missing nor found" {
  with_machines(() => {
    _ = set_off_with_hal()
    cut_off(["ann"])
    wait(10s)
    restarted = restart("gail")
    expect standing(restarted, "ann") == "suspected"
    wait(10s)
    heal_network()
    wait(40s)
    expect named_in(restarted, "MISSING").is_empty() and named_in(restarted, "found").is_empty()
  })
}

// Whether the last that a guide has read about Ann, over several runs, is that she's missing.
fn is_searching_for_ann(runs: [HostProcess]) -> Bool {
  lines = runs
    .map(run => run.stdout())
    .join("")
    .lines()
    .filter(line => line.contains("\"ann\"") and not line.starts_with("roll"))
    .map(line => line.starts_with("MISSING"))
  lines.last() == true
}

// Starts Gail's handset again with nobody in range, and then brings Ann back.
fn expect_alert_outlasts_restart(gail: HostProcess) {
  cut_off(["gail"])
  host("gail").kill()
  restarted = switch_on("gail")
  word = standing(restarted, "ann")
  if is_searching_for_ann([gail, restarted]) { expect word == "missing" }

  heal_network()
  wait(5s)
  expect not is_searching_for_ann([gail, restarted]) and standing(restarted, "ann") != "missing"
}

test "whenever the guide's handset crashes, a guest is missing until the guide is told otherwise" {
  set_time_limit(120s)
  with_machines(() => {
    (gail, ann) = (switch_on("gail"), switch_on("ann"))
    expect says(ann, "you are on the tour")
    cut_off(["ann"])
    wait(30s)
    if each(false, true) { ann.type_text("leave\n") }
    simulate(only: [:crash, :power_loss], () => {
      wait(4s)
      heal_network()
      wait(2s)
    })

    if ann.exit_code() is not none { _ = switch_on("ann") }
    expect_alert_outlasts_restart(gail)
  })
}

// A save takes most of a second here, so the handset is stopped before, during and after each one.
test "on a sluggish disk too, a guest is missing until the guide is told otherwise" {
  set_time_limit(120s)
  with_machines(() => {
    (gail, ann) = (switch_on("gail"), switch_on("ann"))
    expect says(ann, "you are on the tour")
    host("gail").set_disk_fault(:slow(800ms))
    cut_off(["ann"])
    wait(30s)
    wait_until_said(gail, "MISSING")
    heal_network()
    wait(300ms * each(0..8))
    if each(false, true) { host("gail").kill() } else { host("gail").power_loss() }
    host("gail").set_disk_fault(:ok)
    expect_alert_outlasts_restart(gail)
  })
}

// Loses four guests in turn, and returns how long the last alert takes once all are suspected.
fn time_to_last_alert(fault: DiskFault) -> Duration {
  var taken = 0s
  with_machines(() => {
    gail = switch_on("gail")
    names: List<Str> = ["ann", "bo", "cy", "di"]
    for name in names { expect says(switch_on(name), "you are on the tour") }
    for name in names {
      cut_off([name])
      expect becomes_true(10s, () => standing(gail, name) == "suspected")
    }

    host("gail").set_disk_fault(fault)
    while named_in(gail, "MISSING").size < names.size and taken < 1m {
      wait(100ms)
      taken += 100ms
    }

    heal_network()
    wait(10s)
    for word in ["MISSING", "found"] {
      expect named_in(gail, word).sorted() == names.map(name => label(name))
    }
  })

  taken
}

test "a disk that goes bad holds up a run of alerts by a second in all, and hides no return" {
  fault = each(DiskFault.full, :error, :slow(1500ms), :slow(5m))
  expect time_to_last_alert(fault) <= time_to_last_alert(:ok) + 1s
}

test "an alert and a return that couldn't be saved are saved once the disk works again" {
  with_machines(() => {
    (gail, _, _) = set_off()
    lose(gail, ["bo"])
    host("gail").set_disk_fault(each(DiskFault.full, :error, :slow(3s)))
    heal_network()
    lose(gail, ["ann"])
    expect named_in(gail, "found") == [label("bo")]
    host("gail").set_disk_fault(:ok)
    wait(15s)

    restarted = restart("gail")
    expect standing(restarted, "ann") == "missing" and standing(restarted, "bo") == "present"
    expect named_in(restarted, "found").is_empty()
  })
}
