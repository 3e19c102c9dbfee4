type Small = Int where 0 <= it <= 12

const trials = Trials { count: 10, seed: 1 }

test "a fixed schedule starts once at each offset" {
  fixed = Schedule { period: 4 }
  expect fixed.start_count(trials) == 4
  expect List.filled_by(4, start => fixed.run(start, trials).look(2)) == [8, 9, 10, 11]
  expect fixed.run(1, trials).look(-1) == -3
}

test "a jittered schedule gives each offset the same number of trials" {
  expect Schedule { period: 4, jitter: 1 }.start_count(trials) == 12
  expect Schedule { period: 60, jitter: 1 }.start_count(trials) == 60
}

test "jitter uses each delay that it's allowed, and another start has other luck" {
  jittered = Schedule { period: 10, jitter: 3 }
  delays = List.filled_by(100, n => jittered.run(0, trials).look(n) - 10 * n)
  expect Set.of(delays) == Set.of([0, 1, 2, 3])
  expect delays != List.filled_by(100, n => jittered.run(10, trials).look(n) - 10 * n)
}

test "looking during a span agrees with listing the looks" (
  slack: Small,
  jitter: Small,
  start: Small,
  first: Small,
  extra: Small,
  seed: Int,
) {
  run = Schedule { period: jitter + slack + 1, jitter }.run(start, Trials { count: 1, seed })
  span = Span { first: first - 6, last: first - 6 + extra }
  looks = List.filled_by(60, n => run.look(n - 30))
  expect run.looks_during(span) == looks.any(tick => span.first <= tick <= span.last)
}
