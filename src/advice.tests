import ./sketches { sketch }

fn scored(period: Int, jitter: Int, episodes: Int, take caught: List<Size>) -> Replay {
  Replay { schedule: Schedule { period, jitter }, scores: [Score { episodes, caught }] }
}

test "the target is compared exactly, at the worst start" {
  expect meets(scored(2, 0, 3, [3, 2]), 66.66) and not meets(scored(2, 0, 3, [3, 2]), 66.67)
  expect meets(scored(2, 0, 20, [19, 20]), 95) and not meets(scored(2, 0, 20, [18, 20]), 95)
}

test "many episodes that are caught don't make up for another rule's misses" {
  scores: List<Score> = [Score { episodes: 999, caught: [999] }, Score { episodes: 1, caught: [0] }]
  expect not meets(Replay { schedule: Schedule { period: 1 }, scores }, 50)
}

test "the cheapest may be slower than one that fails, and fixed wins a tie" {
  replays = [scored(3, 1, 1, [1]), scored(2, 0, 1, [0]), scored(3, 0, 1, [1]), scored(1, 0, 1, [1])]
  expect cheapest(replays, 100) == 2
  expect cheapest(replays[..2], 100) == 0
  expect cheapest(replays[1..2], 100) is none
  expect cheapest([], 100) is none
}

test "a period has to fit the recording and its grid" {
  drawn = sketch("fds" + " 0".repeat(12), 1s)
  expect default_periods(drawn) == [1, 2, 5, 10]
  expect period_of(drawn, 12s) == 12
  expect period_of(drawn, 13s) fails :too_long
  expect period_of(drawn, each(1500ms, 0s, -1s)) fails :off_grid
}

test "the usual periods are rounded down to the grid, and may fill the recording" {
  drawn = sketch("fds" + " _".repeat(15) + " 0", 300ms)
  expect default_periods(drawn) == [1, 3, 6, 16]
}

test "each period is tried once without jitter, and once with it if there's room" {
  expect schedules([10, 1, 10], 50).map(each => (each.period, each.jitter))
    == [(1, 0), (10, 0), (10, 5)]
  expect schedules([10], 100).map(each => each.jitter) == [0, 9]
  expect schedules([10], 0).size == 1
}
