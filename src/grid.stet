// The recording's grid. Time is counted in ticks of the recording's spacing, from tick 0.

// Further from tick 0 than any recording reaches. It stands for "at some time before the recording"
// or "at some time after it".
pub const far = 1 << 50

pub type Tick = Int where -far <= it <= far

// The ticks from `first` to `last`, including both.
pub data Span { first: Tick, last: Tick } where first <= last

pub fn Span.size(self) -> Int { @last - @first + 1 }

pub fn Span.has(self, tick: Int) -> Bool { @first <= tick <= @last }
