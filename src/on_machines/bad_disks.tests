// Disks that are slow, full or failing.
import server/scenarios { DiskFault, becomes_true, heal_network, host, wait }
import ./machine_helpers {
  cut_off, label, named_in, says, says_line, set_off, standing, switch_on, with_machines,
}

with scenarios

test "a bad disk causes no false alert, and hides no true one" {
  with_machines(() => {
    (gail, _, _) = set_off()
    fault = each(DiskFault.full, :error, :slow(5m))
    for name in ["gail", "ann"] { host(name).set_disk_fault(fault) }
    cut_off(["ann", "bo"])
    wait(10s)
    heal_network()
    cut_off(["bo"])
    expect says_line(gail, "MISSING: {label("bo")}", 30s)
      and not says(gail, "MISSING: {label("ann")}", 30s)
  })
}

test "what couldn't be saved is saved once the disk works again" {
  with_machines(() => {
    (gail, ann, _) = set_off()
    host("gail").set_disk_fault(each(DiskFault.full, :error, :slow(3s)))
    ann.type_text("leave\n")
    expect says_line(gail, "signed out: {label("ann")}")
    host("gail").set_disk_fault(:ok)
    wait(15s)
    for name in ["gail", "ann", "bo"] { host(name).power_loss() }

    restarted_gail = switch_on("gail")
    restarted_gail.type_text("roll\n")
    expect says_line(restarted_gail, "roll: signed_out {label("ann")}")
  })
}

test "a guide confirms no join or sign-out that a restart would lose, until the disk works again" {
  with_machines(() => {
    (gail, ann, _) = set_off()
    host("gail").set_disk_fault(each(DiskFault.full, :error, :slow(30s)))
    ann.type_text("leave\n")
    cy = switch_on("cy")
    expect says_line(gail, "signed out: {label("ann")}")
      and says_line(gail, "joined: {label("cy")}")
    expect not says(ann, "you are signed out", 10s) and not says(cy, "you are on the tour")

    host("gail").set_disk_fault(:ok)
    expect says(ann, "you are signed out", 30s) and says(cy, "you are on the tour", 30s)
    for name in ["gail", "ann", "bo", "cy"] { host(name).power_loss() }
    restarted_gail = switch_on("gail")
    wait(40s)
    expect named_in(restarted_gail, "MISSING").sorted() == [label("bo"), label("cy")]
  })
}

test "a guest whose disk lost their latest numbers still clears a suspicion" {
  with_machines(() => {
    (gail, ann, _) = set_off()
    host("ann").set_disk_fault(:error)
    ann.type_text("leave\njoin\nleave\njoin\n")
    wait(10s)
    host("ann").power_loss()
    host("ann").set_disk_fault(:ok)
    wait(10s)
    expect says(switch_on("ann"), "you are on the tour") and not says(gail, "MISSING", 40s)
  })
}

test "a guide with a sluggish disk keeps up with a crowd that arrives at once" {
  with_machines(() => {
    gail = switch_on("gail")
    expect says(gail, "alerts are on")
    host("gail").set_disk_fault(:slow(900ms))
    crowd = List.filled_by(20, i => switch_on("guest{i}"))
    wait(6s)
    expect crowd.all(guest => guest.stdout().contains("you are on the tour"))

    for guest in crowd[..15] { guest.type_text("leave\n") }
    wait(6s)
    expect crowd[..15].all(guest => guest.stdout().contains("you are signed out"))
    expect not says(gail, "MISSING", 35s)
  })
}

// Loses four guests in turn, and returns how long the last alert takes once all are suspected.
fn time_to_last_alert(fault: DiskFault) -> Duration {
  var taken = 0s
  with_machines(() => {
    gail = switch_on("gail")
    names: List<Str> = ["ann", "bo", "cy", "di"]
    for name in names { expect says(switch_on(name), "you are on the tour") }
    for name in names {
      cut_off([name])
      expect becomes_true(10s, () => standing(gail, name) == "suspected")
    }

    host("gail").set_disk_fault(fault)
    while named_in(gail, "MISSING").size < names.size and taken < 1m {
      wait(100ms)
      taken += 100ms
    }

    heal_network()
    wait(10s)
    for word in ["MISSING", "found"] {
      expect named_in(gail, word).sorted() == names.map(name => label(name))
    }
  })

  taken
}

test "a disk that goes bad holds up a run of alerts by a second in all, and hides no return" {
  fault = each(DiskFault.full, :error, :slow(1500ms), :slow(5m))
  expect time_to_last_alert(fault) <= time_to_last_alert(:ok) + 1s
}
