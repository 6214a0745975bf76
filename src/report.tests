import ./sample_helpers { sample }

expect sample(1, :suspected, 4).supersedes(sample(1, :present, 4))
expect sample(1, :present, 5).supersedes(sample(1, :suspected, 4))
expect not sample(1, :present, 4).supersedes(sample(1, :suspected, 4))
expect not sample(1, :suspected, 4).supersedes(sample(1, :present, 5))
expect not sample(1, :suspected, 4).supersedes(sample(1, :suspected, 4))
expect not sample(1, :suspected, 4).supersedes(sample(1, :signed_out, 4))
expect not sample(1, :signed_out, 4).supersedes(sample(1, :suspected, 4))

test "a dismissal replaces any report that has the member on the tour, unless that's newer" {
  (status, number) = (each(Status.all), each(3, 4, 5))
  (dismissal, other) = (sample(1, :dismissed, 4), sample(1, status, number))
  expect other.supersedes(dismissal) == (number == 5)
  expect dismissal.supersedes(other)
    == (number == 3 or (number == 4 and status is :present | :suspected))
}

test "a handset outbids a wrong rumor, and lets a true or outdated one be" {
  me = sample(1, :present, 4)
  expect me.correcting(sample(1, :suspected, 4)) == sample(1, :present, 5)
  expect me.correcting(sample(1, :dismissed, 4)) == sample(1, :present, 5)
  expect me.correcting(sample(1, :signed_out, 9)) == sample(1, :present, 10)
  expect me.correcting(sample(1, :suspected, 3)) == me
  expect me.correcting(me) == me
  expect me.correcting(sample(1, :suspected, max_incarnation)) == me
}
