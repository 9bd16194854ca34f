test "checks that are due together are in one round, and a late round doesn't delay the next" {
  var schedule = Schedule.new([10s, 30s, 10s])
  expect schedule.take_due(0s) == [0, 1, 2] and schedule.next_round() == 10s
  expect schedule.take_due(9s).is_empty()
  expect schedule.take_due(13s) == [0, 2] and schedule.next_round() == 20s
  expect schedule.take_due(20s) == [0, 2]
  expect schedule.take_due(30s) == [0, 1, 2]
}

test "missed turns aren't made up" {
  var schedule = Schedule.new([10s])
  expect schedule.take_due(95s) == [0] and schedule.take_due(95s).is_empty()
  expect schedule.next_round() == 100s
}

test "each check is due at each multiple of its interval" (first: u8, others: List<u8>) {
  seconds = ([first] + others).map(n => Int(n) % 20 + 1)
  var schedule = Schedule.new(seconds.map(n => Interval(n * 1s)))
  for second in 0..60 {
    expected = List.filled_by(seconds.size, i => Int(i)).filter(i => second % seconds[i] == 0)
    expect (schedule.next_round() == second * 1s) == not expected.is_empty()
    expect schedule.take_due(second * 1s) == expected
  }
}
