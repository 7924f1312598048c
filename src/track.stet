// The samples that are held from one logger, and the account of those that aren't.
import ./timeline { Bound, Number, Span }

// A sample's time follows from its number and its logger's period.
pub data Sample { number: Number, microstrain: Int }

pub type Reason = overwritten | unfetched

// Samples that are missing for the same reason.
pub data Gap { numbers: Span, reason: Reason }

pub type Track { pub readonly samples: List<Sample> = [] }
  // No sample is held twice.
  claim is_rising(@samples)

spec fn is_rising(samples: [Sample]) -> Bool {
  every i in 0..samples.size {
    every j in 0..i { samples[j].number < samples[i].number }
  }
}

pub spec fn Track.has(self, number: Int) -> Bool {
  any sample in @samples { sample.number == number }
}

pub fn Track.new() -> Track {
  claim result.samples.is_empty()

  Track {}
}

// Adds a sample whose number is above all that are held. Returns false if it isn't.
pub fn Track.push(edit self, sample: Sample) -> Bool {
  claim result == every held in old @samples { held.number < sample.number }
  claim @samples == if result { old @samples + [sample] } else { old @samples }

  if @samples.last() is some(last) and last.number >= sample.number { return false }
  @samples.push(sample)
  true
}

// Returns how many of the samples are numbered below `number`.
fn Track.count_below(self, number: Int) -> Int {
  claim 0 <= result <= @samples.size
  claim every i in 0..@samples.size { (i < result) == (@samples[i].number < number) }

  @samples.partition_point(sample => sample.number < number)
}

// This is `has`, for code that runs.
pub fn Track.contains(self, number: Int) -> Bool {
  claim result == @has(number)

  at = @count_below(number)
  at < @samples.size and @samples[at].number == number
}

pub fn Track.has_any_in(self, span: Span) -> Bool {
  claim result == any sample in @samples { span.has(sample.number) }

  @count_below(span.start) < @count_below(span.end)
}

// Adds the samples of `other` whose numbers aren't held yet. It only moves the samples that come
// after the first new one, so adding to the end of a long track is cheap.
pub fn Track.add(edit self, other: Track) {
  claim every sample in old @samples { @samples.has(sample) }
  claim every sample in other.samples { @has(sample.number) }
  claim every sample in @samples { (old @samples).has(sample) or other.samples.has(sample) }

  first = other.samples.first() else return
  later = @samples.split_off(@count_below(first.number))
  @samples.append(union(later, other.samples))
}

// Where both lists have a number, the sample from `held` is kept.
fn union(held: [Sample], added: [Sample]) -> List<Sample> {
  proved require is_rising(held) and is_rising(added)
  claim is_rising(result)
  claim every sample in held { result.has(sample) }
  claim every sample in added {
    any kept in result { kept.number == sample.number }
  }

  claim every sample in result { held.has(sample) or added.has(sample) }

  var merged = List<Sample>(), h = 0, a = 0
  while h < held.size or a < added.size {
    // All that's been merged comes before what's left of both lists.
    invariant every kept in merged {
      (h == held.size or kept.number < held[h].number)
        and (a == added.size or kept.number < added[a].number)
    }

    if h == held.size or (a < added.size and added[a].number < held[h].number) {
      merged.push(added[a])
      a += 1
    } else {
      if a < added.size and added[a].number == held[h].number { a += 1 }
      merged.push(held[h])
      h += 1
    }
  }

  merged
}

// Returns the samples in `span`.
pub fn Track.within(self, span: Span) -> Track {
  claim every sample in @samples {
    if span.has(sample.number) { result.samples.has(sample) }
  }

  claim every sample in result.samples { span.has(sample.number) and @samples.has(sample) }

  Track { samples: copy @samples[@count_below(span.start)..@count_below(span.end)] }
}

// Goes through all the samples, however few it drops.
pub fn Track.remove(edit self, is_dropped: fn(Number) -> Bool) {
  @samples.retain(sample => not is_dropped(sample.number))
}

// Returns the first run of numbers in `span` that aren't held, or none if all are.
pub fn Track.first_missing(self, span: Span) -> Span? {
  claim if result is some(run) {
    span.start <= run.start < run.end <= span.end
      and (every number in span.start..run.start { @has(number) })
      and (every number in run.start..run.end { not @has(number) })
      and (run.end == span.end or @has(run.end))
  } else {
    every number in span.start..span.end { @has(number) }
  }

  // The samples from `from` count up from the span's start without a break as far as `low`. This is
  // a binary search because it runs before every request, however long the event has become.
  from = @count_below(span.start)
  var low = from, high = @samples.size
  while low < high {
    invariant low == from or @samples[low - 1].number == span.start + (low - 1 - from)
    invariant high == @samples.size or @samples[high].number != span.start + (high - from)

    middle = low + (high - low) / 2
    if @samples[middle].number == span.start + (middle - from) {
      low = middle + 1
    } else {
      high = middle
    }
  }

  proof unbroken(@samples, from, low, span.start)
  start = span.start + (low - from)
  if start >= span.end { return none }
  end = if low < @samples.size { min(@samples[low].number, span.end) } else { span.end }
  Span { start, end }
}

// If rising numbers have gone up by no more than their count, they've skipped none.
proof fn unbroken(samples: [Sample], from: Int, to: Int, start: Int) {
  require is_rising(samples) and 0 <= from <= to <= samples.size
  require from == samples.size or samples[from].number >= start
  claim to == samples.size or samples[to].number >= start + (to - from)
  claim if to > from and samples[to - 1].number == start + (to - 1 - from) {
    every number in start..start + (to - from) { samples[from + number - start].number == number }
  }

  if to > from { unbroken(samples, from, to - 1, start) }
  if to > from + 1 { unbroken(samples, from, to - 2, start) }
}

// Accounts for every number in `span` that isn't held. `oldest` is the oldest sample that the
// logger still had when it last answered.
pub fn Track.gaps(self, span: Span, oldest: Bound) -> List<Gap> {
  claim every number: Int {
    (any gap in result { gap.numbers.has(number) }) == (span.has(number) and not @has(number))
  }

  claim every gap in result { gap.is_true_to(oldest) and gap.numbers.end <= span.end }
  claim are_apart(result)

  var gaps = List<Gap>(), start = span.start
  while @first_missing(Span { start, end: span.end }) is some(run) {
    invariant span.start <= start <= span.end
    invariant every number: Int {
      (any gap in gaps { gap.numbers.has(number) })
        == (span.start <= number < start and not @has(number))
    }

    invariant every gap in gaps { gap.is_true_to(oldest) and gap.numbers.end <= start }

    gap = if run.start < oldest {
      Gap { numbers: Span { ..run, end: min(run.end, oldest) }, reason: :overwritten }
    } else {
      Gap { numbers: run, reason: :unfetched }
    }

    gaps.push(gap)
    start = gap.numbers.end
  }

  gaps
}

// The gap isn't empty, and all of it is on the side of `oldest` that its reason says.
pub spec fn Gap.is_true_to(self, oldest: Int) -> Bool {
  @numbers.start < @numbers.end and match @reason {
    :overwritten => @numbers.end <= oldest
    :unfetched => @numbers.start >= oldest
  }
}

// The gaps are in order, and no number is in two of them.
pub spec fn are_apart(gaps: [Gap]) -> Bool {
  every i in 0..gaps.size {
    every j in 0..i { gaps[j].numbers.end <= gaps[i].numbers.start }
  }
}
