// These tests run the real main on several simulated machines at once.
import server/scenarios { HostProcess, becomes_true, host }
import ./main

with scenarios

fn with_machines(scene: fn()) { scenarios.run(main.main, autostart: false, scene) }

fn address_of(name: Str) -> Text { "{host(name).address()}:7000" }

fn label(name: Str) -> Text { "\"{name}\" at {address_of(name)}\n" }

// Starts a handset on the machine of that name. Gail is the guide.
fn switch_on(name: Str, through: Str = "gail") -> HostProcess {
  part = if name == "gail" { "--guide" } else { "--join {address_of(through)}" }
  flags = "--name {name} --listen {address_of(name)} --data data {part}"
  host(name).start_command("TOUR_KEY=the-harbor-walk-at-ten {flags}")
}

fn says(handset: HostProcess, text: Str, limit: Duration = 5s) -> Bool {
  becomes_true(limit, () => handset.stdout().contains(text))
}

test "guests join through anyone, even before the guide has started" {
  with_machines(() => {
    ann = switch_on("ann")
    bo = switch_on("bo", through: "ann")
    expect says(ann, "joined: {label("bo")}") and not says(bo, "you are on the tour")

    gail = switch_on("gail")
    expect says(gail, "joined: {label("ann")}") and says(gail, "joined: {label("bo")}")
    for guest in [ann, bo] {
      expect says(guest, "you are on the tour, confirmed by {label("gail")}")
    }
  })
}
