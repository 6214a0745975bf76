// Joining, signing out and coming back.
import tasks
import server/scenarios { heal_network, host, wait }
import ./machine_helpers {
  add_hal, address_of, cut_off, is_confirmed_by, label, named_in, says, says_line, set_off,
  start_on, switch_on, with_machines,
}

with scenarios

test "guests join through anyone, even before the guide has started" {
  with_machines(() => {
    ann = switch_on("ann")
    bo = switch_on("bo", through: "ann")
    expect says_line(ann, "joined: {label("bo")}") and not says(bo, "you are on the tour")

    gail = switch_on("gail")
    expect says_line(gail, "joined: {label("ann")}") and says_line(gail, "joined: {label("bo")}")
    for guest in [ann, bo] {
      expect says_line(guest, "you are on the tour, confirmed by {label("gail")}")
    }
  })
}

test "a guest who signs out stays out across restarts, until they type join" {
  with_machines(() => {
    (gail, ann, _) = set_off()
    ann.type_text("leave\n")
    expect says_line(ann, "you are signed out, confirmed by {label("gail")}")
    expect says_line(gail, "signed out: {label("ann")}")
    for name in ["gail", "ann", "bo"] { host(name).power_loss() }

    restarted_gail = switch_on("gail")
    expect says_line(restarted_gail, "MISSING: {label("bo")}", 35s)
    expect not says(restarted_gail, label("ann"))

    restarted_ann = switch_on("ann")
    expect says(restarted_ann, "you are signed out, confirmed")
    restarted_ann.type_text("join\n")
    expect says_line(restarted_gail, "joined: {label("ann")}")
  })
}

test "whenever the guide's handset crashes, a sign-out that it confirmed is still on its roll" {
  with_machines(() => {
    (_, ann, _) = set_off()
    host("bo").power_loss()  // Nobody is left to remind the guide.
    is_confirmed = simulate(only: [:crash, :power_loss], () => {
      ann.type_text("leave\n")
      says(ann, "you are signed out, confirmed", 2s)
    })

    for name in ["gail", "ann"] { host(name).power_loss() }
    gail = switch_on("gail")
    gail.type_text("roll\n")
    if is_confirmed { expect says_line(gail, "roll: signed_out {label("ann")}") }
  })
}

test "guests who join and sign out at the same moment are all heard" {
  with_machines(() => {
    (gail, ann, bo) = set_off()
    simulate(only: [], () => {
      _ = tasks.map([ann, bo], guest => guest.type_text("leave\n"))
      newcomers = tasks.map(["cy", "di"], name => switch_on(name, through: "ann"))
      for guest in [ann, bo] { expect says(guest, "you are signed out") }

      // The simulation may hold a new process for many seconds before it opens its files.
      for guest in newcomers {
        expect says(guest, "listening", 1m) and says(guest, "you are on the tour")
      }
    })

    for name in ["ann", "bo"] { expect says_line(gail, "signed out: {label(name)}") }
    for name in ["cy", "di"] { expect says_line(gail, "joined: {label(name)}") }
  })
}

test "a sign-out that one guide confirmed reaches the other after the guest has switched off" {
  with_machines(() => {
    (gail, ann, _) = set_off()
    hal = add_hal()
    cut_off(["hal"])
    ann.type_text("leave\n")
    expect says_line(ann, "you are signed out, confirmed by {label("gail")}")
    host("ann").power_loss()
    wait(20s)
    heal_network()
    wait(40s)
    for guide in [gail, hal] {
      expect named_in(guide, "signed out") == [label("ann")]
      expect named_in(guide, "MISSING").is_empty()
    }
  })
}

test "a sign-out is confirmed by a guide who was away, though the guest's contact has gone home" {
  with_machines(() => {
    (gail, _, bo) = set_off()
    cy = switch_on("cy", through: "bo")
    expect says(cy, "you are on the tour")
    bo.type_text("leave\n")
    expect says_line(cy, "signed out: {label("bo")}")
    host("bo").power_loss()
    gail.type_text("leave\n")
    expect says_line(cy, "signed out: {label("gail")}")
    cy.type_text("leave\n")
    wait(5s)

    // Gail hears of it from Ann, and so has no reason to ping Cy.
    cut_off(["cy"])
    keeps_folder = each(true, false)
    if keeps_folder {
      gail.type_text("join\n")
    } else {
      host("gail").power_loss()
      _ = start_on("gail", "--name gail --data empty --guide --join {address_of("ann")}")
    }

    wait(5s)
    heal_network()
    expect says_line(cy, "you are signed out, confirmed by {label("gail")}", 10s)
  })
}

test "a guest and a guide who both come back from signing out find each other again" {
  with_machines(() => {
    (gail, bo) = (switch_on("gail"), switch_on("bo"))
    cy = switch_on("cy", through: "bo")
    expect says(cy, "you are on the tour")
    bo.type_text("leave\n")
    expect says_line(cy, "signed out: {label("bo")}")
    host("bo").power_loss()  // Cy's contact has gone home.
    gail.type_text("leave\n")
    expect says_line(cy, "signed out: {label("gail")}")
    cy.type_text("leave\n")
    expect says_line(gail, "signed out: {label("cy")}", 10s)

    for handset in [cy, gail] { handset.type_text("join\n") }
    wait(10s)
    expect cy.stdout().count("you are on the tour") == 2
    cut_off(["cy"])
    expect says_line(gail, "MISSING: {label("cy")}", 35s)
  })
}

test "a guide who takes over again watches a guest who came back while they were signed out" {
  with_machines(() => {
    (gail, ann) = (switch_on("gail"), switch_on("ann"))
    hal = switch_on("hal")
    expect is_confirmed_by(ann, "hal") and is_confirmed_by(ann, "gail")
    ann.type_text("leave\n")
    expect says_line(gail, "signed out: {label("ann")}")
    gail.type_text("leave\n")
    expect says(gail, "you are signed out, confirmed")

    // Gail is away at lunch while Ann comes back, and Hal goes home.
    cut_off(["gail"])
    ann.type_text("join\n")
    wait(10s)
    expect ann.stdout().count("you are on the tour, confirmed by {label("hal")}") == 2
    hal.type_text("leave\n")
    expect says_line(ann, "signed out: {label("hal")}")
    host("hal").power_loss()

    heal_network()
    gail.type_text("join\n")
    wait(10s)
    cut_off(["ann"])
    wait(40s)
    expect named_in(gail, "MISSING") == [label("ann")]
  })
}
