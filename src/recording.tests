import ./sketches { parsed }

const header = `{"how_often":1,"started":"2027-01-08T01:00:00Z","spacing_us":1000}`

// Process 7 is replaced by another with the same ID, somewhere in a gap.
const reused_id = [
  header,
  `{"at_us":10,"changes":[{"began":[7,"sh"]},{"set":[7,"fds",3]}]}`,
  `{"at_us":1020}`,
  `{"at_us":2000,"changes":[{"renamed":[7,"sort"]},{"set":[7,"fds",null]}]}`,
  `{"at_us":5400,"changes":[{"ended":7},{"began":[7,"gzip"]},{"set":[7,"fds",9]}]}`,
  `{"at_us":6000}`,
].join("\n")

test "values last until they're set again, and a reused ID is another process" {
  recording = parsed(reused_id)
  [first, second] = recording.processes else panic("there are two processes")
  expect first.names == ["sh", "sort"] and second.name() == "gzip"
  expect recording.values(first, :fds) == [3, 3, none]
  expect recording.values(second, :fds) == [9, 9]
  expect recording.values(second, :cpu) == [none, none]
  expect recording.possible_life(first) == Span { first: -far, last: 4 }
  expect recording.possible_life(second) == Span { first: 3, last: far }
}

test "a tick with no sample is a gap" {
  recording = parsed(reused_id)
  expect recording.length() == 7
  expect recording.gaps() == [Span { first: 3, last: 4 }]
  expect List.filled_by(9, n => recording.sample_at(n - 1))
    == [none, 0, 1, 2, none, none, 3, 4, none]
}

test "an ending adds the ticks that were lost after the last sample" {
  recording = parsed(reused_id + "\n" + `{"ended_us":9000}`)
  expect recording.length() == 9 and recording.sample_at(8) is none
  expect recording.gaps() == [Span { first: 3, last: 4 }, Span { first: 7, last: 8 }]
  expect parsed(header + "\n" + `{"ended_us":2000}`).gaps() == [Span { first: 0, last: 1 }]
}

test "nothing can follow an ending" {
  lines = [reused_id, `{"ended_us":9000}`, each(`{"at_us":9000}`, `{"ended_us":9000}`)]
  expect parsed(lines.join("\n")) fails Unreadable { line: 8, .. }
}

test "damage is reported with its line" {
  expect parsed("") fails Unreadable { line: 1, .. }
  expect parsed(header.replace(":1,", ":2,")) fails Unreadable { line: 1, .. }
  bad = each(
    `{"at_us":6999}`,
    `{"at_us":7000,"changes":[{"ended":8}]}`,
    `{"at_us":7000,"changes":[{"began":[7,"twin"]}]}`,
    `{"at_us":7000,"changes":[{"began":[8,"ghost"]},{"ended":8}]}`,
    `{"at_us":7000,"changes":[{"set":[7,"fds",-1]}]}`,
    `{"at_us":7000,"chanqes":[]}`,
    `{"at_us":70`,
    `{"at_us":7400,"changes":[{"late":[7,600]}]}`,
    `{"at_us":7000,"changes":[{"late":[8,1]}]}`,
    `{"ended_us":6000}`,
  )
  expect parsed("{reused_id}\n{bad}") fails Unreadable { line: 7, .. }
}
