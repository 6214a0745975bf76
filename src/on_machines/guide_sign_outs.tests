// A guide who signs out, and waits for another to confirm it.
import server/scenarios { HostProcess, heal_network, host, wait }
import ./machine_helpers {
  add_hal, cut_off, label, named_in, restart, says, says_line, set_off, set_off_with_hal,
  signed_out_by, wait_until_said, with_machines,
}

with scenarios

const handing_over =
  "you are signing out: alerts are off, but keep this handset on until another guide confirms it"

const alerts_off = "you are signed out: alerts are off until you type join"

// Returns the lines in which a handset has said that it's signing out, or has signed out.
fn sign_out_lines(handset: HostProcess) -> List<Text> {
  handset.stdout().lines().filter(line => line.starts_with("you are sign")).map(line => copy line)
}

test "when one guide signs out, just the other gives alerts and confirmations" {
  with_machines(() => {
    (gail, _, bo) = set_off()
    hal = add_hal()
    gail.type_text("leave\n")
    expect says(gail, "alerts are off") and says_line(hal, "signed out: {label("gail")}")

    bo.type_text("leave\n")
    cut_off(["ann"])
    wait(40s)
    expect says_line(bo, "you are signed out, confirmed by {label("hal")}")
    expect not says(bo, "you are signed out, confirmed by {label("gail")}")
    expect named_in(hal, "MISSING") == [label("ann")] and named_in(gail, "MISSING").is_empty()
  })
}

test "a guide who signs out out of range is kept waiting, across a restart, until it's confirmed" {
  with_machines(() => {
    (_, hal, _, _) = set_off_with_hal()
    cut_off(["hal"])
    hal.type_text("leave\n")
    wait(50s)
    expect sign_out_lines(hal) == [handing_over] and named_in(hal, "MISSING").is_empty()

    restarted = restart("hal")
    wait(5s)
    expect sign_out_lines(restarted) == [handing_over]
    heal_network()
    wait(5s)
    expect sign_out_lines(restarted) == [handing_over, signed_out_by("gail")]
  })
}

test "a guide who switches off as soon as they're signed out isn't reported missing" {
  with_machines(() => {
    (gail, hal, _, _) = set_off_with_hal()
    hal.type_text("leave\n")
    wait_until_said(hal, "you are signed out")
    host("hal").power_loss()
    wait(100s)
    expect named_in(gail, "signed out") == [label("hal")] and named_in(gail, "MISSING").is_empty()
  })
}

test "two guides who sign out apart stop waiting when they hear of each other" {
  with_machines(() => {
    (gail, hal, _, _) = set_off_with_hal()
    cut_off(["gail", "hal"])
    for guide in [gail, hal] { guide.type_text("leave\n") }
    wait(10s)
    for guide in [gail, hal] { expect sign_out_lines(guide) == [handing_over] }

    heal_network()
    wait(20s)
    for guide in [gail, hal] { expect sign_out_lines(guide) == [handing_over, alerts_off] }
  })
}

test "the last guide to sign out doesn't wait, and the first isn't told again" {
  with_machines(() => {
    (gail, hal, _, _) = set_off_with_hal()
    hal.type_text("leave\n")
    expect says(hal, signed_out_by("gail"))
    gail.type_text("leave\n")
    wait(10ms)
    expect sign_out_lines(gail) == [alerts_off]

    expect says_line(hal, "signed out: {label("gail")}", 10s)
    expect sign_out_lines(gail) == [alerts_off]
    expect sign_out_lines(hal) == [handing_over, signed_out_by("gail")]
  })
}

test "a tour's only guide is signed out at once, and again at a restart" {
  with_machines(() => {
    (gail, _, _) = set_off()
    gail.type_text("leave\n")
    wait(10ms)
    expect sign_out_lines(gail) == [alerts_off]

    restarted = restart("gail")
    wait(5s)
    expect sign_out_lines(restarted) == [alerts_off]
  })
}

test "a guide waits for one who is suspected or missing, until they type join" {
  with_machines(() => {
    (gail, hal, _, _) = set_off_with_hal()
    cut_off(["hal"])
    wait(each(10s, 40s))
    for guide in [gail, hal] { guide.type_text("leave\n") }
    hal.type_text("join\n")
    expect says(hal, "{handing_over}\nyou are guiding: alerts are on")

    heal_network()
    expect says_line(hal, "signed out: {label("gail")}") and says(gail, signed_out_by("hal"))
    expect sign_out_lines(hal) == [handing_over]
  })
}
