// A member is known by their data folder, and not by their name or address.
import server/scenarios { host, wait }
import ./machine_helpers {
  address_of, cut_off, is_confirmed_by, label, label_at, named_in, reply, says, says_line, set_off,
  start_on, switch_on, tour_key, with_machines,
}

with scenarios

test "a lost guest isn't hidden by a namesake who answers, restarts or signs out" {
  with_machines(() => {
    (gail, _, _) = set_off()
    flags = "--name ann --data data --join {address_of("gail")}"
    namesake = start_on("other", flags)
    expect says(namesake, "you are on the tour")
    cut_off(["ann"])
    wait(10s)

    action = each("answers", "restarts", "signs out")
    if action == "signs out" { namesake.type_text("leave\n") }
    if action == "restarts" {
      host("other").power_loss()
      _ = start_on("other", flags)
    }

    wait(1m)
    expect named_in(gail, "MISSING") == [label("ann")] and named_in(gail, "found").is_empty()
    gail.type_text("roll\n")
    status = if action == "signs out" { "signed_out" } else { "present" }
    expect says_line(gail, "roll: missing {label("ann")}")
    expect says_line(gail, "roll: {status} {label_at("ann", machine: "other")}")
  })
}

test "a guest who starts again with a new name and port is the same member, and causes no line" {
  with_machines(() => {
    (gail, ann) = (switch_on("gail"), switch_on("ann"))
    expect says(ann, "you are on the tour")
    before = gail.stdout()
    host("ann").power_loss()
    moved = "{host("ann").address()}:7001"
    anne = host("ann").start_command(
      "{tour_key} --listen {moved} --name Anne --data data --join {address_of("gail")}"
    )
    expect says(anne, "you are on the tour, confirmed")
    wait(1m)
    expect gail.stdout() == before
    expect reply(gail, "roll") == "roll: 1 besides you\nroll: present \"Anne\" at {moved}"
  })
}

test "a second handset on a folder that's in use exits with 3, and the first goes on working" {
  with_machines(() => {
    gail = switch_on("gail")
    expect says(gail, "alerts are on")
    second = host("gail").start_command(
      "{tour_key} --listen {host("gail").address()}:7001 --name gail --data data --guide"
    )
    expect second.wait_for_exit(1m) == 3 and second.stdout().is_empty()
    expect is_confirmed_by(switch_on("ann"), "gail") and says(gail, "joined")
  })
}

test "a guest who loses their folder joins as someone new, and their old self is reported missing" {
  with_machines(() => {
    (gail, _, _) = set_off()
    host("ann").power_loss()
    expect says(switch_on("ann", folder: "empty"), "you are on the tour")
    wait(80s)
    expect named_in(gail, "joined").count(it => it == label("ann")) == 2
    expect named_in(gail, "MISSING") == [label("ann")] and named_in(gail, "found").is_empty()

    gail.type_text("roll\n")
    expect says(gail, "roll: 3 besides you")
    for status in ["missing", "present"] { expect says_line(gail, "roll: {status} {label("ann")}") }
  })
}

test "a guide who loses their folder gets the roll back from the guests" {
  with_machines(() => {
    (_, ann, _) = set_off()
    wait(5s)  // Ann hears of Bo.
    for name in ["gail", "bo"] { host(name).power_loss() }
    gail = switch_on("gail", folder: "empty")
    wait(40s)
    expect named_in(gail, "MISSING").sorted() == [label("bo"), label("gail")]

    ann.type_text("leave\n")
    expect says_line(ann, "you are signed out, confirmed by {label("gail")}")
  })
}
