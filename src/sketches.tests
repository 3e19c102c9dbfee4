// The way that tests draw a small recording. Each line of a picture is a metric, and then a word
// for each tick:
//
//     7 boss:   state       S  S  S  S  S  S
//               fds         8  9  _  9  ?  8
//     8 worker: cpu*1000    0  90 _  80 -
//
// A line that doesn't begin with an ID and a name is about the same process as the line above, or
// at the top, `7 worker`. `*1000` multiplies the line's numbers. A line may stop early, and then
// nothing more happens on it. The words are:
//
//     9   a level, or how much a counter has grown since the last sample
//     =9  a counter's whole total, which can be lower than before
//     S   a state, by the kernel's letter
//     ?   a value that couldn't be read
//     -   a sample that doesn't have the process, so a later value begins another with the same ID
//     _   a gap in the whole recording
//
// A line can also give the process's `name`, or in microseconds, how far into its tick each sample
// was taken (`taken_late`), or how long after that the process was read (`read_late`).
import json
import ./episodes { Finding }
import ./recording { Recording }
import ./rules
import ./samples { Ending, Metric, Sample }

// The recording's file.
pub fn sketch_file(picture: Str, spacing: Duration = 100ms) -> Text {
  var processes = processes_in(picture)
  lines = processes.flat_map(process => process.lines)
  length = lines.map(line => line.words.size).max() else 0
  var file = `{"how_often":1,"started":"2027-01-08T22:00:00Z","spacing_us":`
  file += "{spacing.micros()}}\n"
  for tick in 0..length {
    var sample = Sample { at_us: tick * spacing.micros() }
    if not lines.any(line => line.has(tick, "_")) {
      for edit process in processes { process.draw(tick, edit sample) }
      file += json.encode(sample) + "\n"
    } else if tick == length - 1 {
      file += json.encode(Ending { ended_us: length * spacing.micros() }) + "\n"
    }
  }

  file
}

// The same recording, once it has been read.
pub fn sketch(picture: Str, spacing: Duration = 100ms) -> Recording {
  parsed(sketch_file(picture, spacing))
}

pub fn parsed(file: Str) -> Recording {
  lines = file.lines()
  var next = 0
  recording.parse(() => {
    next += 1
    copy (try lines.get(next - 1)).bytes
  })
}

pub fn finding_of(drawn: Recording, definition: Str) -> Finding {
  defined = rules.parse("trouble: {definition}") catch _ { panic("the test's rule is wrong") }
  episodes.find(drawn, defined[0])
}

data Line { subject: Text, unit: Int, words: List<Text>, total: Int = 0 }
data Process { pid: Int, name: Text, lines: List<Line> = [], is_running: Bool = false }

fn processes_in(picture: Str) -> List<Process> {
  var processes = List<Process>()
  for text in picture.lines() {
    (start, rest) = text.cut(':')
    if rest is not none or processes.is_empty() {
      (pid, name) = (if rest is none { "7 worker" } else { start.trim() }).cut(' ')
      processes.push(Process { pid: number(pid), name: name else panic("a process has a name") })
    }

    words = (rest else start).words().map(word => copy word)
    (subject, unit) = words[0].cut('*')
    line = Line { subject, unit: number(unit else "1"), words: words[1..] }
    processes[processes.size - 1].lines.push(line)
  }

  processes
}

fn number(word: Str) -> Int { word.to_int() else panic("{word} isn't a number") }

fn Line.has(self, tick: Int, word: Str) -> Bool {
  @words.get(tick) is some(found) and found == word
}

fn Process.draw(edit self, tick: Int, edit sample: Sample) {
  if @lines.all(line => line.words.size <= tick) { return }
  was_running = @is_running
  @is_running = not @lines.any(line => line.has(tick, "-"))
  if was_running and not @is_running { sample.changes.push(:ended(@pid)) }
  if not @is_running { return }
  if not was_running { sample.changes.push(:began(@pid, @name)) }
  for edit line in @lines {
    word = copy line.words.get(tick) else continue
    match line.subject {
      "name" => if word != @name {
        @name = word
        sample.changes.push(:renamed(@pid, word))
      }
      "taken_late" => sample.at_us += line.unit * number(word)
      "read_late" => if word != "0" { sample.changes.push(:late(@pid, line.unit * number(word))) }
      else => {
        metric = Metric.from_name(line.subject) else panic("{line.subject} isn't a metric")
        sample.changes.push(:set(@pid, metric, line.value(metric, word)))
      }
    }
  }
}

fn Line.value(edit self, metric: Metric, word: Str) -> Int? {
  if word == "?" { return none }
  if metric.kind is :letter { return Int(word[0]) }
  amount = @unit * number(word.trim_prefix("="))
  @total = if metric.kind is :counter and not word.starts_with("=") {
    @total + amount
  } else {
    amount
  }

  @total
}

test "a picture is written out as a recorder would" {
  picture = """
    7 sh:   fds        3  _  ?    -
            name       sh _  sort
    7 gzip: cpu*1000   -  _  -    5  5  =2 _
            taken_late -  _  -    0  10
            read_late  -  _  -    0  0  20
    """
  expect sketch_file(picture, 1ms).lines() == [
    `{"how_often":1,"started":"2027-01-08T22:00:00Z","spacing_us":1000}`,
    `{"at_us":0,"changes":[{"began":[7,"sh"]},{"set":[7,"fds",3]}]}`,
    `{"at_us":2000,"changes":[{"set":[7,"fds",null]},{"renamed":[7,"sort"]}]}`,
    `{"at_us":3000,"changes":[{"ended":7},{"began":[7,"gzip"]},{"set":[7,"cpu",5000]}]}`,
    `{"at_us":4010,"changes":[{"set":[7,"cpu",10000]}]}`,
    `{"at_us":5000,"changes":[{"set":[7,"cpu",2000]},{"late":[7,20]}]}`,
    `{"ended_us":7000}`,
  ]
}
