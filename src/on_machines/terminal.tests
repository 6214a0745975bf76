// What a handset shows, and what it makes of what's typed.
import server/scenarios { wait }
import ./machine_helpers {
  add_hal, address_of, cut_off, is_confirmed_by, label, says, says_line, set_off, switch_on,
  with_machines,
}

with scenarios

test "in README.md's example, the guide sees five lines and no others" {
  with_machines(() => {
    (gail, ann) = (switch_on("gail"), switch_on("ann"))
    expect says(ann, "you are on the tour")
    ann.signal(:int)
    wait(1m)
    _ = switch_on("ann")
    wait(1m)
    expect gail.stdout() == """
      listening on {address_of("gail")}
      you are guiding: alerts are on
      joined: {label("ann")}
      MISSING: {label("ann")}
      found: {label("ann")}

      """
  })
}

test "the roll shows how everyone stands" {
  with_machines(() => {
    (gail, ann, _) = set_off()
    ann.type_text("leave\n")
    cut_off(["bo"])
    expect says(gail, "MISSING", 35s)
    gail.type_text("roll\n")
    expect says_line(
      gail,
      "roll: 2 besides you\nroll: signed_out {label("ann")}\nroll: missing {label("bo")}",
    )
  })
}

test "a handset carries on after bad commands, and after its input ends" {
  with_machines(() => {
    (gail, ann, _) = set_off()
    ann.type_text("{"x".repeat(1000)}\n\nlunch\njoin\n RO")
    wait(1s)
    ann.type_text("LL")
    ann.close_input()
    help = "the commands are roll, leave, join, free, gather, count and dismiss\n"
    expect says(ann, "{help}{help}nothing changed: you have already done that\nroll: 2 besides you")
    expect not says(gail, "MISSING", 40s)
  })
}

test "a guide whose output is closed goes on answering and confirming" {
  with_machines(() => {
    (gail, _, _) = set_off()
    hal = add_hal()
    gail.close_output()
    gail.type_text("roll\n")
    expect is_confirmed_by(switch_on("cy"), "gail") and not says(hal, "MISSING", 40s)
  })
}
