// A set of sample numbers, kept as ranges.
import ./timeline { Span }
import ./track { Track }

pub type Spans { pub readonly list: List<Span> = [] }
  claim every span in @list { span.start < span.end }
  claim every i in 0..@list.size {
    every j in 0..i { @list[j].end <= @list[i].start }
  }

pub spec fn Spans.has(self, number: Int) -> Bool {
  any span in @list { span.has(number) }
}

pub fn Spans.new() -> Spans {
  claim result.list.is_empty()

  Spans {}
}

// Returns how many of the ranges are wholly below `number`.
pub fn Spans.count_below(self, number: Int) -> Int {
  claim 0 <= result <= @list.size
  claim every i in 0..@list.size { (i < result) == (@list[i].end <= number) }

  @list.partition_point(span => span.end <= number)
}

// Returns the range that has `number`, or else the first one after it.
pub fn Spans.first_from(self, number: Int) -> Span? {
  claim if result is some(span) { @list.has(span) and number < span.end }
  claim every later: Int {
    if later >= number and @has(later) { result is some(span) and span.start <= later }
  }

  @list.get(@count_below(number))
}

// This is `has`, for code that runs.
pub fn Spans.contains(self, number: Int) -> Bool {
  claim result == @has(number)

  @first_from(number) is some(span) and span.start <= number
}

pub fn Spans.overlaps(self, numbers: Span) -> Bool { @first_within(numbers) is not none }

// Returns what `numbers` shares with the first range that it overlaps.
pub fn Spans.first_within(self, numbers: Span) -> Span? {
  @first_from(numbers.start)?.clipped(numbers)
}

// Returns the first run of `numbers` that are neither in this set nor held.
pub fn Spans.first_outside(self, numbers: Span, held: Track) -> Span? {
  claim if result is some(run) {
    numbers.start <= run.start < run.end <= numbers.end
      and every number in run.start..run.end { not @has(number) and not held.has(number) }
  }

  claim every number in numbers.start..numbers.end {
    @has(number) or held.has(number) or (result is some(run) and run.start <= number)
  }

  var start = numbers.start
  while start < numbers.end and held.first_missing(Span { ..numbers, start }) is some(run) {
    invariant numbers.start <= start

    next = @first_from(run.start) else return run
    if next.start > run.start { return Span { ..run, end: min(run.end, next.start) } }
    start = next.end
  }

  none
}

// Adds a range, in place of any that it overlaps.
pub fn Spans.put(edit self, numbers: Span) {
  claim if every number in numbers.start..numbers.end { not (old self).has(number) } {
    every number: Int {
      @has(number) == ((old self).has(number) or numbers.has(number))
    }
  }

  if numbers.size() == 0 { return }
  @remove_overlapping(numbers)
  @list.insert(@count_below(numbers.start), numbers)
}

// Removes the whole of each range that overlaps `numbers`.
pub fn Spans.remove_overlapping(edit self, numbers: Span) {
  claim every span: Span {
    @list.has(span)
      == ((old @list).has(span) and (span.end <= numbers.start or numbers.end <= span.start))
  }

  from = @count_below(numbers.start)
  to = @list.partition_point(span => span.start < numbers.end)
  @list.remove_range(from, to)
}

// Removes just these numbers, and keeps the rest of each range.
pub fn Spans.remove(edit self, numbers: Span) {
  claim every number: Int {
    @has(number) == ((old self).has(number) and not numbers.has(number))
  }

  first = @first_from(numbers.start)
  last = @first_from(numbers.end)
  @remove_overlapping(numbers)
  if first is some(span) and span.start < numbers.start {
    @put(Span { ..span, end: numbers.start })
  }

  if last is some(span) and span.start < numbers.end { @put(Span { ..span, start: numbers.end }) }
}

pub fn Spans.filter(self, is_kept: fn(Span) -> Bool) -> Spans {
  Spans { list: @list.filter(is_kept) }
}
