// What the folder's files lack from one logger, and the part of it that has arrived since.
import ./spans { Spans }
import ./timeline { Bound, Span }
import ./track { Gap, Sample, Track }

// `unfetched` is as the files have it, so it only shrinks when one of them is written.
pub data Backlog { unfetched: Spans = Spans.new(), arrived: Track = Track.new() }

pub spec fn Backlog.lacks(self, number: Int) -> Bool {
  @unfetched.has(number) and not @arrived.has(number)
}

// Returns the first run of numbers in `numbers` that a file lacks and that haven't arrived, leaving
// out those in `skipped`.
pub fn Backlog.first_lacking(self, numbers: Span, skipped: Spans = Spans.new()) -> Span? {
  claim if result is some(run) {
    numbers.start <= run.start < run.end <= numbers.end
      and every number in run.start..run.end { @lacks(number) and not skipped.has(number) }
  }

  claim every number in numbers.start..numbers.end {
    if @lacks(number) and not skipped.has(number) { result is some(run) and run.start <= number }
  }

  for at in @unfetched.count_below(numbers.start)..@unfetched.list.size {
    shared = @unfetched.list[at].clipped(numbers) else break
    if skipped.first_outside(shared, @arrived) is some(run) { return run }
  }

  none
}

// Keeps the samples that a file lacks. Returns whether any of them were new.
pub fn Backlog.receive(edit self, sent: Track) -> Bool {
  claim identical(@unfetched, old @unfetched)
  claim every sample: Sample {
    @arrived.samples.has(sample)
      == ((old @arrived).samples.has(sample)
        or (sent.samples.has(sample) and (old self).lacks(sample.number)))
  }

  held_before = @arrived.samples.size
  var wanted = copy sent
  wanted.remove(number => not @unfetched.contains(number))
  @arrived.add(wanted)
  @arrived.samples.size > held_before
}

// Whether a file with these numbers would change: some of its samples have arrived, or an unfetched
// one is before `oldest`.
pub fn Backlog.has_news(self, numbers: Span, oldest: Bound) -> Bool {
  @arrived.has_any_in(numbers)
    or (@unfetched.first_from(numbers.start) is some(span)
      and span.start < min(numbers.end, oldest))
}

// Notes that `gaps` is now all that the folder lacks among these numbers. A sample that has arrived
// is kept until a file has it, even if the file has come to call it overwritten.
pub fn Backlog.replace(edit self, numbers: Span, gaps: [Gap]) {
  claim every sample: Sample {
    @arrived.samples.has(sample)
      == ((old @arrived).samples.has(sample)
        and (not numbers.has(sample.number) or any gap in gaps { gap.numbers.has(sample.number) }))
  }

  @unfetched.remove_overlapping(numbers)
  for gap in gaps {
    if gap.reason is :unfetched { @unfetched.put(gap.numbers) }
  }

  if not @arrived.has_any_in(numbers) { return }
  inside = @arrived.within(numbers)
  @arrived.remove(number => numbers.has(number))
  for at, gap in gaps {
    invariant every sample: Sample {
      @arrived.samples.has(sample)
        == ((old @arrived).samples.has(sample)
          and (not numbers.has(sample.number)
            or any i in 0..at { gaps[i].numbers.has(sample.number) }))
    }

    @arrived.add(inside.within(gap.numbers))
  }
}
