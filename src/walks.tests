// These tests run the real main on several simulated machines at once.
import server/scenarios { HostProcess, becomes_true, heal_network, host, partition, wait }
import ./main

with scenarios

fn with_machines(scene: fn()) { scenarios.run(main.main, autostart: false, scene) }

fn address_of(name: Str) -> Text { "{host(name).address()}:7000" }

fn label(name: Str) -> Text { "\"{name}\" at {address_of(name)}\n" }

// Starts a handset on the machine of that name. Gail is the guide.
fn switch_on(name: Str, through: Str = "gail") -> HostProcess {
  part = if name == "gail" { "--guide" } else { "--join {address_of(through)}" }
  flags = "--name {name} --listen {address_of(name)} --data data {part}"
  host(name).start_command("TOUR_KEY=the-harbor-walk-at-ten {flags}")
}

fn says(handset: HostProcess, text: Str, limit: Duration = 5s) -> Bool {
  becomes_true(limit, () => handset.stdout().contains(text))
}

test "guests join through anyone, even before the guide has started" {
  with_machines(() => {
    ann = switch_on("ann")
    bo = switch_on("bo", through: "ann")
    expect says(ann, "joined: {label("bo")}") and not says(bo, "you are on the tour")

    gail = switch_on("gail")
    expect says(gail, "joined: {label("ann")}") and says(gail, "joined: {label("bo")}")
    for guest in [ann, bo] {
      expect says(guest, "you are on the tour, confirmed by {label("gail")}")
    }
  })
}

// Starts the guide and two guests, and returns them once the tour is under way.
fn set_off() -> (HostProcess, HostProcess, HostProcess) {
  (gail, ann, bo) = (switch_on("gail"), switch_on("ann"), switch_on("bo"))
  for guest in [ann, bo] { expect says(guest, "you are on the tour") }
  (gail, ann, bo)
}

test "the guide is alerted about half a minute after a guest is lost, and told when they're back" {
  with_machines(() => {
    (gail, _, _) = set_off()
    partition([host("ann")])
    expect not says(gail, "MISSING", 30s) and says(gail, "MISSING: {label("ann")}")
    heal_network()
    expect says(gail, "found: {label("ann")}") and not says(gail, "MISSING: {label("bo")}", 40s)
  })
}

test "a guest who is only in range of a neighbor sets off no alert" {
  with_machines(() => {
    (gail, _, _) = set_off()
    host("gail").block_traffic_to(host("ann"))
    host("ann").block_traffic_to(host("gail"))
    expect not says(gail, "MISSING", 1m)
  })
}

test "a guest whose handset restarts in time sets off no alert" {
  with_machines(() => {
    (gail, _, _) = set_off()
    host("ann").power_loss()
    wait(20s)
    expect says(switch_on("ann"), "you are on the tour") and not says(gail, "MISSING", 40s)
  })
}

test "a guide whose handset restarts is still alerted about guests whom nobody else knew" {
  with_machines(() => {
    _ = set_off()
    for name in ["gail", "ann", "bo"] { host(name).power_loss() }
    gail = switch_on("gail")
    expect says(gail, "MISSING: {label("ann")}", 35s) and says(gail, "MISSING: {label("bo")}")
  })
}

test "time that the guide's handset spends asleep doesn't count against a guest" {
  with_machines(() => {
    (gail, _, _) = set_off()
    partition([host("ann")])
    wait(10s)
    host("gail").pause(40s)
    wait(45s)
    heal_network()
    expect not says(gail, "MISSING", 40s)
  })
}
