// A finished event: what was collected from each logger for one window.
import ./timeline { Bound, Period, Span, Time, Window }
import ./track { Gap, Track }

// A name goes in reports and logs, so it's one printable line.
pub type Name = Text where is_name(it), "has to be one line of text that isn't blank"

fn is_name(text: Str) -> Bool {
  not text.is_blank()
    and not text.char_list().any(char => char == '\n' or char.is_unsafe_to_print())
}

// A logger whose period has changed numbers its samples differently, so it counts as another one.
pub data Logger { name: Name, period: Period }

pub data Trigger { time: Time, logger: Name }

// `oldest` is where the logger's memory began when it last answered, or 0 if it never has.
pub data Recording { logger: Logger, track: Track, oldest: Bound }

pub data Event { window: Window, triggers: List<Trigger>, recordings: List<Recording> }

pub fn Recording.numbers(self, window: Window) -> Span { window.numbers(@logger.period) }

// Returns what's missing from this recording of `window`, and why.
pub fn Recording.gaps(self, window: Window) -> List<Gap> {
  // Every sample that was taken in the window is either held or in a gap, and never both.
  claim every number: Int {
    (any gap in result { gap.numbers.has(number) })
      == (window.has(number * @logger.period) and not @track.has(number))
  }

  claim track.are_apart(result)
  claim every gap in result { gap.is_true_to(@oldest) }

  @track.gaps(@numbers(window), @oldest)
}

// The event has every sample number that `recording` has, under the same logger.
pub spec fn Event.includes(self, recording: Recording) -> Bool {
  any own in @recordings { own.includes(recording) }
}

spec fn Recording.includes(self, other: Recording) -> Bool {
  @logger == other.logger and every sample in other.track.samples { @track.has(sample.number) }
}

// Makes one event of this one and another, whose window overlaps it.
pub fn Event.absorb(edit self, other: Event) {
  claim @window == (old @window).joined(other.window)
  claim every recording in old @recordings { @includes(recording) }
  claim every recording in other.recordings { @includes(recording) }

  @window = @window.joined(other.window)
  @triggers = in_order(@triggers + other.triggers)
  for recording in other.recordings { @add_recording(recording) }
}

fn Event.add_recording(edit self, recording: Recording) {
  claim @window == old @window
  claim @includes(recording)
  claim every other: Recording {
    if (old self).includes(other) { @includes(other) }
  }

  at = @recordings.find_where(own => own.logger == recording.logger) else {
    @recordings.push(recording)
    return
  }

  @recordings[at].track.add(recording.track)
  @recordings[at].oldest = max(@recordings[at].oldest, recording.oldest)
}

// Sorts triggers by time, and drops those that were heard of twice.
pub fn in_order(triggers: [Trigger]) -> List<Trigger> {
  var sorted = triggers.sorted_by(trigger => (trigger.time, trigger.logger[..]))
  sorted.dedup()
  sorted
}
