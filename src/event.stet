// A finished event, which is what was collected from each logger for one window, and a fill, which
// is what has arrived for its file since.
import ./timeline { Bound, Period, Span, Time, Window }
import ./track { Gap, Sample, Track }

// A name goes in reports and logs, so it's one printable line.
pub type Name = Text where is_name(it), "has to be one line of text that isn't blank"

fn is_name(text: Str) -> Bool {
  not text.is_blank()
    and not text.char_list().any(char => char == '\n' or char.is_unsafe_to_print())
}

// A logger whose period has changed numbers its samples differently, so it counts as another one.
pub data Logger { name: Name, period: Period }

pub data Trigger { time: Time, logger: Name }

// `oldest` is where the logger's memory began when it last answered, or 0 if it never has.
pub data Recording { logger: Logger, track: Track, oldest: Bound }

pub type Event {
  pub readonly window: Window,
  pub readonly triggers: List<Trigger>,
  pub readonly recordings: List<Recording>,
}
  // No sample is outside the window, and no logger is listed twice.
  claim every recording in @recordings { recording.is_within(@window) }
  claim are_distinct(@recordings)

pub spec fn Recording.is_within(self, window: Window) -> Bool {
  every sample in @track.samples { window.has(sample.number * @logger.period) }
}

pub spec fn are_distinct(recordings: [Recording]) -> Bool {
  every i in 0..recordings.size {
    every j in 0..i { recordings[j].logger != recordings[i].logger }
  }
}

pub fn Event.new(window: Window, triggers: [Trigger], take recordings: List<Recording>) -> Event {
  proved require every recording in recordings { recording.is_within(window) }
  proved require are_distinct(recordings)
  claim result.window == window and result.recordings == old recordings
  claim every trigger: Trigger { result.triggers.has(trigger) == triggers.has(trigger) }

  Event { window, triggers: in_order(triggers), recordings }
}

// The samples that have arrived for the file with this window, and each logger's latest `oldest`.
pub type Fill { pub readonly window: Window, pub readonly recordings: List<Recording> }
  claim every recording in @recordings { recording.is_within(@window) }
  claim are_distinct(@recordings)

pub fn Fill.new(window: Window, take recordings: List<Recording>) -> Fill {
  proved require every recording in recordings { recording.is_within(window) }
  proved require are_distinct(recordings)
  claim result.window == window and result.recordings == old recordings

  Fill { window, recordings }
}

// This is for joining a fill to an event, or reporting it like one. It brings no trigger.
pub fn Fill.into_event(take self) -> Event {
  Event { window: @window, triggers: [], recordings: take @recordings }
}

pub fn Recording.numbers(self, window: Window) -> Span { window.numbers(@logger.period) }

// Returns what's missing from this recording of `window`, and why.
pub fn Recording.gaps(self, window: Window) -> List<Gap> {
  // Every sample that was taken in the window is either held or in a gap, and never both.
  claim every number: Int {
    (any gap in result { gap.numbers.has(number) })
      == (window.has(number * @logger.period) and not @track.has(number))
  }

  claim every gap in result { gap.numbers.end <= @numbers(window).end }
  claim track.are_apart(result)
  claim every gap in result { gap.is_true_to(@oldest) }

  @track.gaps(@numbers(window), @oldest)
}

// What was found at a file's name, which is all that has to be remembered of one that's waiting for
// a logger.
pub data Outline { window: Window, finding: Finding }

pub type Finding =
  | lacking(List<Shortfall>)  // It has these missing ranges.
  | finished                  // None of its samples is unfetched.
  | gone
  | damaged

pub data Shortfall { logger: Logger, gaps: List<Gap> }

pub fn Outline.new(window: Window, take shortfalls: List<Shortfall>) -> Outline {
  Outline { window, finding: if shortfalls.is_empty() { :finished } else { :lacking(shortfalls) } }
}

pub fn Event.outline(self) -> Outline {
  shortfalls = @recordings.map(each => Shortfall { logger: each.logger, gaps: each.gaps(@window) })
  Outline.new(@window, shortfalls.filter(each => not each.gaps.is_empty()))
}

// A file that's gone or damaged lacks nothing that could be filled in.
pub fn Outline.shortfalls(self) -> [Shortfall] {
  match @finding {
    :lacking(shortfalls) => shortfalls
    :finished | :gone | :damaged => []
  }
}

pub fn Outline.gaps_of(self, logger: Logger) -> List<Gap> {
  @shortfalls().filter(each => each.logger == logger).flat_map(each => each.gaps)
}

// The event has this sample from this logger, with this reading.
pub spec fn Event.has_sample(self, logger: Logger, sample: Sample) -> Bool {
  any own in @recordings { own.logger == logger and own.track.samples.has(sample) }
}

// The event has this logger's sample of this number, whatever its reading.
pub spec fn Event.has_number(self, logger: Logger, number: Int) -> Bool {
  any own in @recordings { own.logger == logger and own.track.has(number) }
}

// The event lists this logger, with this `oldest`.
pub spec fn Event.has_oldest(self, logger: Logger, oldest: Int) -> Bool {
  any own in @recordings { own.logger == logger and own.oldest == oldest }
}

// The event has the other's time, triggers, loggers and sample numbers.
pub spec fn Event.includes(self, other: Event) -> Bool {
  @window.covers(other.window)
    and (every trigger in other.triggers { @triggers.has(trigger) })
    and every recording in other.recordings { @includes_recording(recording) }
}

spec fn Event.includes_recording(self, other: Recording) -> Bool {
  any own in @recordings {
    own.logger == other.logger
      and own.oldest >= other.oldest
      and every sample in other.track.samples { own.track.has(sample.number) }
  }
}

// The event has each of the other's samples, with its reading unchanged.
pub spec fn Event.has_readings_of(self, other: Event) -> Bool {
  every recording in other.recordings {
    every sample in recording.track.samples { @has_sample(recording.logger, sample) }
  }
}

pub fn Event.has_window_and_triggers_of(self, other: Event) -> Bool {
  claim result
    == (@window.covers(other.window) and every trigger in other.triggers { @triggers.has(trigger) })

  own = Set.of(@triggers)
  @window.covers(other.window) and other.triggers.all(trigger => own.has(trigger))
}

// Whether absorbing these recordings would change nothing, except perhaps an `oldest`.
pub fn Event.knows_all_of(self, others: [Recording]) -> Bool {
  claim result == @has_no_news_in(others)

  others.all(theirs => {
    @recordings.any(own => own.logger == theirs.logger and not own.gains_from(theirs, @window))
  })
}

// Returns what the file is to absorb: the recordings that are of one of its loggers, and would
// change more than its `oldest`.
pub fn Fill.news_for(self, file: Event) -> Event {
  claim result.is_news_for(file, self)

  recordings = @recordings.filter(theirs => {
    file.recordings.any(own => own.logger == theirs.logger and own.gains_from(theirs, file.window))
  })

  Fill { window: @window, recordings }.into_event()
}

pub spec fn Event.is_news_for(self, file: Event, arrived: Fill) -> Bool {
  @window == arrived.window and @triggers.is_empty() and every theirs: Recording {
    @recordings.has(theirs)
      == (arrived.recordings.has(theirs) and any own in file.recordings {
        own.logger == theirs.logger and own.has_news_in(theirs, file.window)
      })
  }
}

// The event has the file's window, triggers and readings, and `added`'s wherever the file had none.
pub spec fn Event.is_filled_from(self, file: Event, added: Event) -> Bool {
  @window == file.window
    and @includes(file)
    and @includes(added)
    and (every trigger in @triggers { file.triggers.has(trigger) })
    and (every own in @recordings {
      file.has_oldest(own.logger, own.oldest) or added.has_oldest(own.logger, own.oldest)
    })
    and every logger: Logger {
      every sample: Sample {
        @has_sample(logger, sample)
          == (file.has_sample(logger, sample)
            or (added.has_sample(logger, sample) and not file.has_number(logger, sample.number)))
      }
    }
}

pub spec fn Event.has_no_news_in(self, others: [Recording]) -> Bool {
  every theirs in others {
    any own in @recordings {
      own.logger == theirs.logger and not own.has_news_in(theirs, @window)
    }
  }
}

// The other has a sample that this one lacks, or shows that an unfetched one has been overwritten.
spec fn Recording.has_news_in(self, other: Recording, window: Window) -> Bool {
  (any sample in other.track.samples { not @track.has(sample.number) })
    or any number in @oldest..other.oldest {
      window.has(number * @logger.period) and not @track.has(number)
    }
}

fn Recording.gains_from(self, other: Recording, window: Window) -> Bool {
  claim result == @has_news_in(other, window)

  if other.track.samples.any(sample => not @track.contains(sample.number)) { return true }
  passed = Span { start: @oldest, end: max(@oldest, other.oldest) }
  passed.clipped(@numbers(window)) is some(numbers) and @track.first_missing(numbers) is not none
}

// Makes one event of this one and another, whose window overlaps it.
pub fn Event.absorb(edit self, other: Event) {
  claim @window == (old @window).joined(other.window)
  claim @includes(old self) and @includes(other)

  // The readings are this event's, and the other's wherever this one had none.
  claim every logger: Logger {
    every sample: Sample {
      @has_sample(logger, sample)
        == ((old self).has_sample(logger, sample)
          or (other.has_sample(logger, sample)
            and not (old self).has_number(logger, sample.number)))
    }
  }

  // No trigger is made up, and no logger is given another's `oldest`.
  claim every trigger in @triggers { (old @triggers).has(trigger) or other.triggers.has(trigger) }
  claim every own in @recordings {
    (old self).has_oldest(own.logger, own.oldest) or other.has_oldest(own.logger, own.oldest)
  }

  @window = @window.joined(other.window)
  @triggers = in_order(@triggers + other.triggers)
  for at, recording in other.recordings {
    invariant every logger: Logger {
      every sample: Sample {
        is_added = any i in 0..at {
          other.recordings[i].logger == logger and other.recordings[i].track.samples.has(sample)
        }

        @has_sample(logger, sample)
          == ((old self).has_sample(logger, sample)
            or (is_added and not (old self).has_number(logger, sample.number)))
      }
    }

    @add_recording(recording)
  }
}

fn Event.add_recording(edit self, recording: Recording) {
  proved require recording.is_within(@window)
  claim @window == old @window and @triggers == old @triggers
  claim @includes_recording(recording)
  claim every other: Recording {
    if (old self).includes_recording(other) { @includes_recording(other) }
  }

  claim every logger: Logger {
    every sample: Sample {
      @has_sample(logger, sample)
        == ((old self).has_sample(logger, sample)
          or (logger == recording.logger
            and recording.track.samples.has(sample)
            and not (old self).has_number(logger, sample.number)))
    }
  }

  claim every own in @recordings {
    (old self).has_oldest(own.logger, own.oldest)
      or (own.logger == recording.logger and own.oldest == recording.oldest)
  }

  at = @recordings.find_where(own => own.logger == recording.logger) else {
    @recordings.push(recording)
    return
  }

  @recordings[at].track.add(recording.track)
  @recordings[at].oldest = max(@recordings[at].oldest, recording.oldest)
}

// Sorts triggers by time, and drops those that were heard of twice.
pub fn in_order(triggers: [Trigger]) -> List<Trigger> {
  claim every trigger: Trigger { result.has(trigger) == triggers.has(trigger) }

  var sorted = triggers.sorted_by(trigger => (trigger.time, trigger.logger[..]))
  sorted.dedup()
  sorted
}
