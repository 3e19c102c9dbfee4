// A slow model of the whole analysis, written from the rules in README.md and NOTES.md. It tries
// every tick and lists every look. It calls only `Run.look` of the code's, and that only for the
// luck of a jittered schedule.
import json
import ./samples { Change, Sample }
import ./schedule { Schedule, Trials }

// What one process ID shows in one sample. `amount` is its descriptors, and also how many faults it
// has had since the sample before. It's stopped if that's 9, and has two threads if that's 3. Each
// fault takes 5ms of CPU time.
pub table Cell | amount: Int {
  idle         | 0
  little       | 3
  much         | 9
  renamed      | 9  // from worker to sort, or back
  replaced     | 3  // by a new process with the same ID
  reset        | 0  // Its faults go back to zero.
  zombie       | 0
  unreadable   | 0
  gone         | 0
}

// When in its second a sample was taken.
pub table Timing | late_us: Int? {
  on_time        | 0
  late           | 250_000
  later          | 500_000
  last_moment    | 999_999
  gap            | none
}

// In a slow sweep, the second process is read halfway through what's left of the second.
pub data Second { timing: Timing, cells: [Cell; 2], is_slow: Bool = false }
pub type Seconds = List<Second> where it.size <= 24

pub type Subject = fds | faults | cpu | state

pub table Sign | text: Str {
  above        | ">"
  at_least     | ">="
  below        | "<"
  at_most      | "<="
}

pub table Limit | amount: Int {
  zero          | 0
  two           | 2
  three         | 3
  six           | 6
}

pub table Length | ms: Int {
  brief          | 0
  one_tick       | 1000
  over_one_tick  | 1001
  three_ticks    | 3000
}

pub table Width | ms: Int | readings: Int {
  under_one     | 1       | 1
  two           | 2000    | 2
  over_two      | 2001    | 3
  four          | 4000    | 4
  seven         | 7000    | 7
}

pub table Share | percent: Int {
  least         | 1
  third         | 33
  over_a_third  | 34
  half          | 50
  most          | 75
  whole         | 100
}

// A counter's window has no use for the share.
pub data Window { width: Width, share: Share }

pub type Name = worker | sort

pub data Trouble {
  subject: Subject,
  sign: Sign,
  limit: Limit,
  window: Window? = none,
  length: Length,
  name: Name?,
}

pub type Troubles = List<Trouble> where 1 <= it.size <= 3

// The rules are named r0, r1 and r2.
pub fn rules_text(troubles: [Trouble]) -> Text {
  var text = ""
  for at, trouble in troubles {
    text += match trouble.subject {
      :fds => "r{at}: fds {trouble.sign.text} {trouble.limit.amount}"
      :faults => "r{at}: faults {trouble.sign.text} {trouble.limit.amount}/s"
      :cpu => "r{at}: cpu {trouble.sign.text} {trouble.limit.amount}%"
      :state => "r{at}: state is stopped"
    }

    if trouble.window is some(window) {
      text += if trouble.subject is :faults | :cpu {
        " over"
      } else {
        " {window.share.percent}% of"
      }

      text += " {window.width.ms}ms"
    }

    if trouble.length.ms > 0 { text += " for {trouble.length.ms}ms" }
    if trouble.name is some(name) { text += " in {name.name}" }
    text += "\n"
  }

  text
}

data Reading { fds: Int, faults: Int, state: u8, threads: Int }

fn Reading.cpu_us(self) -> Int { @faults * 5000 }

// One process. `names` has an entry for each tick at which it was sampled, and `readings` for those
// at which it could be read too. `times` says when it was read.
pub data Life {
  pid: Int,
  names: Map<Int, Name> = Map(),
  readings: Map<Int, Reading> = Map(),
  times: Map<Int, Int> = Map(),
}

// `times` has each tick that was sampled, and the lives are in the order that they began.
pub data Night { times: Map<Int, Int> = Map(), lives: List<Life> = [] }

pub fn Night.new(seconds: [Second]) -> Night {
  var night = Night {}, living = Map<Int, Int>()
  for tick, second in seconds {
    late_us = second.timing.late_us else continue
    night.times[tick] = tick * 1_000_000 + late_us
    for slot, cell in second.cells {
      if cell is :gone | :replaced { living.swap_remove(slot) }
      if cell is :gone { continue }
      if not living.has(slot) {
        living[slot] = night.lives.size
        night.lives.push(Life { pid: 7 + slot })
      }

      night.lives[living[slot]].show(tick, cell)
      delay_us = if second.is_slow { slot * (1_000_000 - late_us) / 2 } else { 0 }
      night.lives[living[slot]].times[tick] = night.times[tick] + delay_us
    }
  }

  night
}

pub fn Life.last_name(self) -> Name { @names.values().last() else :worker }

fn Life.show(edit self, tick: Int, cell: Cell) {
  @names[tick] = if (@last_name() is :worker) == (cell is :renamed) { :sort } else { :worker }
  if cell is :unreadable { return }
  faults = if cell is :reset { 0 } else { (@readings.values().last()?.faults else 0) + cell.amount }
  threads = if cell.amount == 3 { 2 } else { 1 }
  state: u8 = if cell is :zombie { 'Z' } else if cell.amount == 9 { 'T' } else { 'S' }
  @readings[tick] = Reading { fds: cell.amount, faults, state, threads }
}

// The night as a recorder might have written it.
pub fn Night.recording_text(self) -> Text {
  var text = `{"how_often":1,"started":"2027-01-08T01:00:00Z","spacing_us":1000000}` + "\n"
  var previous = -1
  for tick, at_us in @times {
    var changes = @lives.flat_map(life => life.changes(previous, tick))
    for life in @lives {
      if life.times.get(tick) is some(read_us) and read_us > at_us {
        changes.push(:late(life.pid, read_us - at_us))
      }
    }

    text += json.encode(Sample { at_us, changes }) + "\n"
    previous = tick
  }

  text
}

fn Life.changes(self, previous: Int, tick: Int) -> List<Change> {
  name = @names.get(tick) else return if @names.has(previous) { [:ended(@pid)] } else { [] }
  var changes = List<Change>()
  match @names.get(previous) {
    none => changes.push(:began(@pid, name.name))
    some(earlier) => if earlier != name { changes.push(:renamed(@pid, name.name)) }
  }

  reading = @readings.get(tick)
  if reading == @readings.get(previous) { return changes }
  changes.push(:set(@pid, :fds, reading?.fds))
  changes.push(:set(@pid, :threads, reading?.threads))
  changes.push(:set(@pid, :faults, reading?.faults))
  changes.push(:set(@pid, :cpu, reading.map(each => each.cpu_us())))
  changes.push(:set(@pid, :state, reading.map(each => Int(each.state))))
  changes
}

pub type Seen = yes | no | cant_tell

fn seen_if(is_trouble: Bool) -> Seen {
  if is_trouble { :yes } else { :no }
}

fn Sign.holds(self, value: Int, limit: Int) -> Bool {
  (value > limit and self is :above | :at_least)
    or (value < limit and self is :below | :at_most)
    or (value == limit and self is :at_least | :at_most)
}

// A process can't have existed on the far side of a sample that lacks it. For a rule with `<` or
// `<=`, it has also ended once it has been seen as a zombie.
fn Night.may_exist(self, life: Life, trouble: Trouble, tick: Int) -> Bool {
  was_zombie = life.readings.any((at, reading) => at <= tick and reading.state == 'Z')
  if was_zombie and trouble.subject is not :state and trouble.sign is :below | :at_most {
    return false
  }

  born = life.names.keys()[0]
  @times.all((at, _) => life.names.has(at) or not (min(tick, born) <= at <= max(tick, born)))
}

// Whether reading the counter at these two ticks raises the alarm.
fn Night.alarm(self, life: Life, trouble: Trouble, earlier: Int, later: Int) -> Seen {
  if not @may_exist(life, trouble, earlier) or not @may_exist(life, trouble, later) { return :no }
  before = life.readings.get(earlier) else return :cant_tell
  after = life.readings.get(later) else return :cant_tell
  if after.faults < before.faults { return :cant_tell }
  seen_if(trouble.sign.holds(@excess(life, trouble, earlier, later), 0))
}

// What was used less what the limit allows, in millionths of a fault or hundredths of a
// microsecond.
fn Night.excess(self, life: Life, trouble: Trouble, earlier: Int, later: Int) -> Int {
  (before, after) = (life.readings[earlier], life.readings[later])
  used = if trouble.subject is :cpu {
    (after.cpu_us() - before.cpu_us()) * 100
  } else {
    (after.faults - before.faults) * 1_000_000
  }

  used - trouble.limit.amount * (life.times[later] - life.times[earlier])
}

fn Night.is_in_trouble(self, life: Life, trouble: Trouble, tick: Int) -> Seen {
  if not @may_exist(life, trouble, tick) { return :no }
  reading = life.readings.get(tick) else return :cant_tell
  match trouble.subject {
    :fds => seen_if(trouble.sign.holds(reading.fds, trouble.limit.amount))
    :state => seen_if(reading.state == 'T')
    :faults | :cpu => if life.readings.has(tick - 1) {
      @alarm(life, trouble, tick - 1, tick)
    } else {
      :cant_tell
    }
  }
}

// The ticks at which the process has a value for this rule, or for a counter, a rate.
fn Night.reading_ticks(self, life: Life, trouble: Trouble) -> List<Int> {
  life.readings.keys().filter(
    tick => @may_exist(life, trouble, tick)
      and @is_in_trouble(life, trouble, tick) is not :cant_tell
  )
}

// How many of the rule's samples couldn't be read.
pub fn Night.unreadable(self, trouble: Trouble) -> Int {
  @lives_named(trouble.name).sum(
    life => life.names.count(
      (tick, _) => @may_exist(life, trouble, tick) and not life.readings.has(tick)
    )
  )
}

// The ticks between two that are known to be free of trouble, those of them that were recorded, and
// those of them that aren't dips.
pub data Spell { life: Life, trouble: Trouble, ticks: List<Int>, seen: List<Int>, met: List<Int> }

// Far enough past each end of a night for any of the tests' schedules to look there.
const first_tick = -20
const last_tick = 44

const all_ticks = List.filled_by(last_tick - first_tick + 1, n => first_tick + n)

// 30ms, in the units of `excess`.
const swing = 30_000 * 100

fn lowest(balances: [Int]) -> Int { balances.min() else panic("there's a balance") }

fn highest(balances: [Int]) -> Int { balances.max() else panic("there's a balance") }

// The ticks of each CPU episode. It searches afresh for each beginning and each end.
fn Night.cpu_episodes(self, life: Life, trouble: Trouble) -> List<List<Int>> {
  rated = @reading_ticks(life, trouble)
  direction = if trouble.sign is :below | :at_most { -1 } else { 1 }
  gains = rated.map(tick => direction * @excess(life, trouble, tick - 1, tick))
  balances = List.filled_by(rated.size + 1, count => gains[..count].sum())
  positions = List.filled_by(balances.size, at => at)
  var found = List<List<Int>>(), since = 0
  loop {
    begun = positions[since..].first_where(
      at => balances[at] - lowest(balances[since..=at]) >= swing
    ) else return found
    over = positions[begun..].first_where(
      at => highest(balances[begun..=at]) - balances[at] >= swing
    ) else rated.size
    low = positions[since..=begun].last_where(at => balances[at] == lowest(balances[since..=begun]))
    high =
      positions[begun..=over].first_where(at => balances[at] == highest(balances[begun..=over]))
    found.push(copy rated[(low else panic("it has a low"))..(high else panic("it has a high"))])
    since = over
  }
}

fn Night.is_bad(self, life: Life, trouble: Trouble, share: Share, ticks: [Int]) -> Bool {
  if trouble.subject is :fds | :state {
    met = ticks.count(tick => @is_in_trouble(life, trouble, tick) is :yes)
    return met * 100 >= share.percent * ticks.size
  }

  excess = ticks.sum(tick => @excess(life, trouble, tick - 1, tick))
  is_too_near = trouble.subject is :cpu and trouble.limit is not :zero and excess.abs() < swing
  trouble.sign.holds(excess, 0) and not is_too_near
}

// The ticks of each episode of a rule with a window. It adds up every window afresh.
fn Night.window_episodes(self, life: Life, trouble: Trouble, window: Window) -> List<List<Int>> {
  readings = @reading_ticks(life, trouble)
  var stretches = List<List<Int>>()
  for end in window.width.readings..=readings.size {
    ticks = readings[end - window.width.readings..end]
    if not @is_bad(life, trouble, window.share, ticks) { continue }
    if edit stretches.last() is some(stretch)
        and not readings.any(tick => stretch[stretch.size - 1] < tick < ticks[0]) {
      for tick in ticks { stretch.push_unique(tick) }
    } else {
      stretches.push(copy ticks)
    }
  }

  stretches.map(stretch => {
    met = stretch.filter(tick => @is_in_trouble(life, trouble, tick) is :yes)
    stretch.filter(tick => met[0] <= tick <= met[met.size - 1])
  })
}

// What's known of each of `all_ticks`, before `for` is applied.
fn Night.verdicts(self, life: Life, trouble: Trouble) -> Map<Int, Seen> {
  var verdicts = Map.of(all_ticks, tick => (tick, @is_in_trouble(life, trouble, tick)))
  episodes = if trouble.window is some(window) {
    @window_episodes(life, trouble, window)
  } else if trouble.subject is :cpu and trouble.limit is not :zero {
    @cpu_episodes(life, trouble)
  } else {
    return verdicts
  }

  for tick, edit verdict in verdicts {
    if verdict is not :cant_tell { verdict = seen_if(episodes.any(ticks => ticks.has(tick))) }
  }

  verdicts
}

// The processes that a rule covers, if its `in` gives this name.
pub fn Night.lives_named(self, name: Name?) -> List<Life> {
  wanted = name else return @lives
  @lives.filter(life => life.names.values().has(wanted))
}

pub fn Life.had_threads(self) -> Bool { @readings.any((_, reading) => reading.threads > 1) }

pub fn Night.spells(self, trouble: Trouble) -> List<Spell> {
  var spells = List<Spell>()
  for life in @lives_named(trouble.name) {
    verdicts = @verdicts(life, trouble)
    for ticks in all_ticks.split_where(tick => verdicts[tick] is :no) {
      seen = ticks.filter(tick => verdicts[tick] is :yes)
      if seen.size > 0 and seen.size * 1000 >= trouble.length.ms {
        met = seen.filter(tick => @is_in_trouble(life, trouble, tick) is :yes)
        spells.push(Spell { life, trouble, ticks: copy ticks, seen, met })
      }
    }
  }

  spells.sorted_by(spell => spell.seen[0])
}

pub fn Night.left_out(self, trouble: Trouble) -> Int {
  @lives_named(trouble.name).sum(life => {
    @verdicts(life, trouble)
      .count((tick, verdict) => verdict is :no and @is_in_trouble(life, trouble, tick) is :yes)
  })
}

fn Night.catches(self, spell: Spell, looks: [Int]) -> Seen {
  var answers = List<Seen>()
  for tick in spell.ticks {
    sighting: Seen = if spell.seen.has(tick) { :yes } else { :cant_tell }
    next = looks.find_where(look => look >= tick) else panic("the looks go on past the night")
    if spell.trouble.subject is :faults | :cpu {
      alarm = @alarm(spell.life, spell.trouble, looks[next - 1], looks[next])
      answers.push(if alarm is :yes { sighting } else { alarm })
    } else if looks[next] == tick {
      answers.push(if sighting is :yes { seen_if(spell.met.has(tick)) } else { sighting })
    }
  }

  if answers.has(:yes) { :yes } else if answers.has(:cant_tell) { :cant_tell } else { :no }
}

// Whether each spell is caught, in a row for each start.
pub fn Night.answers(self, spells: [Spell], tried: Schedule, trials: Trials) -> List<List<Seen>> {
  var starts = tried.period
  while tried.jitter > 0 and starts < trials.count { starts += tried.period }
  List.filled_by(starts, start => {
    run = tried.run(start, trials)
    looks = List.filled_by((last_tick - first_tick) / tried.period + 6, n => {
      number = first_tick / tried.period - 3 + n
      if tried.jitter == 0 { start + number * tried.period } else { run.look(number) }
    })

    spells.map(spell => @catches(spell, looks))
  })
}
