import ./lookout { Lookout }
import ./sample_helpers { sample }

test "a call is only saved once each entry's report and lookout are, or newer ones" {
  lookout = Lookout { id: 2, sought_at: 1, cleared_at: 0 }
  entry = Entry { report: sample(2, :suspected, 1), lookout }
  call = Call { ticket: 7, caller: sample(0), callee: sample(1), entries: [entry] }
  held = each(none, sample(2, :present, 1), entry.report, sample(2, :present, 2))
  kept =
    each(none, Lookout { ..lookout, sought_at: 0 }, lookout, Lookout { ..lookout, cleared_at: 2 })

  var disk = State {}
  lookouts: List<Lookout> = if kept is some(it) { [it] } else { [] }
  disk.put([sample(0)], Marks { free_time: SavedFreeTime { lookouts } })
  if held is some(report) { disk.reports.put(2, report) }
  expect disk.has(call)
    == (held is not none and held != sample(2, :present, 1) and kept?.sought_at == 1)
}
