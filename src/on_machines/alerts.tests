// Who sets off an alert and who gets it, with one guide or two.
import server/scenarios { heal_network, host, wait }
import ./machine_helpers {
  add_hal, cut_off, keep_apart, label, named_in, says, says_line, set_off, switch_on, with_machines,
}

with scenarios

test "the guide is alerted about half a minute after a guest is lost, and told when they're back" {
  with_machines(() => {
    (gail, _, _) = set_off()
    cut_off(["ann"])
    expect not says(gail, "MISSING", 30s) and says_line(gail, "MISSING: {label("ann")}")
    heal_network()
    expect says_line(gail, "found: {label("ann")}")
      and not says(gail, "MISSING: {label("bo")}", 40s)
  })
}

test "a guest who is only in range of a neighbor sets off no alert" {
  with_machines(() => {
    (gail, _, _) = set_off()
    keep_apart("gail", "ann")
    expect not says(gail, "MISSING", 1m)
  })
}

test "a guest whose handset restarts in time sets off no alert" {
  with_machines(() => {
    (gail, _, _) = set_off()
    host("ann").power_loss()
    wait(20s)
    expect says(switch_on("ann"), "you are on the tour") and not says(gail, "MISSING", 40s)
  })
}

test "a guide whose handset restarts is still alerted about guests whom nobody else knew" {
  with_machines(() => {
    _ = set_off()
    for name in ["gail", "ann", "bo"] { host(name).power_loss() }
    gail = switch_on("gail")
    expect says_line(gail, "MISSING: {label("ann")}", 35s)
      and says_line(gail, "MISSING: {label("bo")}")
  })
}

test "time that the guide's handset spends asleep doesn't count against a guest" {
  with_machines(() => {
    (gail, _, _) = set_off()
    cut_off(["ann"])
    wait(10s)
    host("gail").pause(40s)
    wait(45s)
    heal_network()
    expect not says(gail, "MISSING", 40s)
  })
}

test "a handset that shuts down hasn't signed out" {
  with_machines(() => {
    (gail, ann, _) = set_off()
    ann.signal(:term)
    expect ann.wait_for_exit(1s) == 0 and says_line(gail, "MISSING: {label("ann")}", 35s)
  })
}

test "each of two guides is alerted about a lost guest, and told when they're back" {
  with_machines(() => {
    (gail, _, bo) = set_off()
    hal = add_hal()
    cut_off(["ann"])
    wait(40s)
    heal_network()
    wait(40s)
    for guide in [gail, hal] {
      expect named_in(guide, "MISSING") == [label("ann")]
      expect named_in(guide, "found") == [label("ann")]
    }

    expect named_in(bo, "MISSING").is_empty() and named_in(bo, "found").is_empty()
  })
}

test "a guide is alerted about the other guide, and guests aren't" {
  with_machines(() => {
    (gail, ann, _) = set_off()
    hal = add_hal()
    cut_off(["gail"])
    wait(40s)
    expect named_in(hal, "MISSING") == [label("gail")]
    expect named_in(gail, "MISSING").sorted() == [label("ann"), label("bo"), label("hal")]
    expect named_in(ann, "MISSING").is_empty()
  })
}
