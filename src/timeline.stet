// Times, sample numbers and how they correspond. Every logger takes its sample n exactly n periods
// after the Unix epoch, so the numbers in a window are known without asking the logger.

// The last microsecond of the year 9999, which is as far as a timestamp's text goes.
pub const end_of_time = 253_402_300_799_999_999

// Microseconds since the Unix epoch.
pub type Time = Int where 0 <= it <= end_of_time

// The microseconds between two samples of a logger.
pub type Period = Int where 1 <= it <= end_of_time

// A sample's number.
pub type Number = Int where 0 <= it <= end_of_time

// The edge of a range of numbers, which may be one past the last Number.
pub type Bound = Int where 0 <= it <= end_of_time + 1

// A stretch of time, with both of its ends.
pub data Window { first: Time, last: Time } where first <= last

// The numbers from `start` up to `end`, without `end`.
pub data Span { start: Bound, end: Bound } where start <= end

pub const all_time = Window { first: 0, last: end_of_time }
pub const all_numbers = Span { start: 0, end: end_of_time + 1 }

// How far a trigger's window reaches on each side of it.
pub data Margins { before: Margin, after: Margin }
pub type Margin = Duration where it >= 0s

pub fn moment(time: Time) -> Moment {
  Moment.checked_from_micros(time) else panic("the years 1970 to 9999 fit in a Moment")
}

// A window stops at the ends of time, since there are no samples beyond them.
pub fn Margins.around(self, trigger: Time) -> Window {
  claim every time: Time {
    result.has(time) == (trigger - @before.micros() <= time <= trigger + @after.micros())
  }

  Window {
    first: max(trigger - @before.micros(), 0),
    last: min(trigger + @after.micros(), end_of_time),
  }
}

pub spec fn Window.has(self, time: Int) -> Bool { @first <= time <= @last }

pub fn Window.covers(self, other: Window) -> Bool { @first <= other.first and other.last <= @last }

pub fn Window.overlaps(self, other: Window) -> Bool {
  claim result == any time: Int { @has(time) and other.has(time) }

  spec later_start = max(@first, other.first)
  prove if @first <= other.last and other.first <= @last {
    @has(later_start) and other.has(later_start)
  }

  @first <= other.last and other.first <= @last
}

pub fn Window.joined(self, other: Window) -> Window {
  // Joining windows that overlap brings in no other time.
  claim if @overlaps(other) {
    every time: Int { result.has(time) == (@has(time) or other.has(time)) }
  }

  Window { first: min(@first, other.first), last: max(@last, other.last) }
}

// Returns those of the windows that overlap this one. They have to be in order, and apart.
pub fn Window.overlapping(self, windows: [Window]) -> List<Window> {
  later = windows[windows.partition_point(window => window.last < @first)..]
  later[..later.partition_point(window => window.first <= @last)]
}

// Returns the numbers of the samples that a logger with this period takes during the window.
pub fn Window.numbers(self, period: Period) -> Span {
  claim every number: Int { result.has(number) == @has(number * period) }

  Span { start: @first.ceil_div(period), end: @last / period + 1 }
}

pub fn Span.has(self, number: Int) -> Bool { @start <= number < @end }

pub fn Span.size(self) -> Bound { @end - @start }

// Returns the numbers that are in both, or none if there aren't any.
pub fn Span.clipped(self, limits: Span) -> Span? {
  start = max(@start, limits.start)
  end = min(@end, limits.end)
  if start < end { Span { start, end } } else { none }
}
