const three_a_second = Limit { requests: 3, window: 1s }

// Sends a request for each cap as early as it may, and returns the times in milliseconds.
fn send_times(limit: Limit, caps: [Cap], pause: Duration = 0s) -> List<Int> {
  start = Clock.monotonic()
  var now = start, limiter = Limiter.new(limit, start), times = List<Int>()
  for cap in caps {
    while limiter.turn(now) is :after(delay) { now = now + delay }
    if limiter.turn(now) is :closed { break }
    times.push((now - start).ms())
    limiter.record(now, cap, pause)
  }

  times
}

test "a card is left alone for one window, and then its whole limit is used" {
  expect send_times(three_a_second, List.filled(7, Cap.usual))
    == [1020, 1020, 1020, 2040, 2040, 2040, 3060]
}

test "a lower limit counts the requests that were already sent" {
  expect send_times(three_a_second, [:usual, :announced(2), :announced(2), :announced(2), :usual])
    == [1020, 1020, 2040, 2040, 3060]
}

test "the usual limit returns when the card is no longer busy" {
  expect send_times(three_a_second, [:announced(1), :usual, :usual, :usual, :usual])
    == [1020, 2040, 2040, 2040, 3060]
}

test "a card can't raise its limit above the usual one" {
  expect send_times(three_a_second, List.filled(4, Cap.announced(50))) == [1020, 1020, 1020, 2040]
}

test "an unknown limit is taken to be one request" {
  expect send_times(three_a_second, [:usual, :unknown, :unknown, :usual])
    == [1020, 1020, 2040, 3060]
}

test "a card that's closed, or has announced a limit of 0, gets no more turns" {
  expect send_times(three_a_second, [each(Cap.closed, :announced(0)), :usual]) == [1020]
}

test "a pause delays the next turn" {
  expect send_times(three_a_second, [:usual, :usual], pause: 5s) == [1020, 6020]
}

// Above 64 requests, rate_limit counts them in groups.
test "a large limit is kept" {
  times = send_times(Limit { requests: 100, window: 1s }, List.filled(350, Cap.usual))
  expect times.size == 350
  for i in 100..times.size { expect times[i] - times[i - 100] >= 1000 }
}
