import ./samples { sample }

expect sample(1, :suspected, 4).supersedes(sample(1, :present, 4))
expect sample(1, :present, 5).supersedes(sample(1, :suspected, 4))
expect not sample(1, :present, 4).supersedes(sample(1, :suspected, 4))
expect not sample(1, :suspected, 4).supersedes(sample(1, :present, 5))
expect not sample(1, :suspected, 4).supersedes(sample(1, :suspected, 4))
expect not sample(1, :suspected, 4).supersedes(sample(1, :signed_out, 4))
expect not sample(1, :signed_out, 4).supersedes(sample(1, :suspected, 4))

test "a handset outbids a wrong rumor, and lets a true or outdated one be" {
  me = sample(1, :present, 4)
  expect me.correcting(sample(1, :suspected, 4)) == sample(1, :present, 5)
  expect me.correcting(sample(1, :signed_out, 9)) == sample(1, :present, 10)
  expect me.correcting(sample(1, :suspected, 3)) == me
  expect me.correcting(me) == me
  expect me.correcting(sample(1, :suspected, max_incarnation)) == me
}
