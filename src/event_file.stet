// An event's file: its JSON, and its name, which gives its window.
import json { Json }
import time
import ./event { Event, Logger, Name, Recording, Trigger }
import ./timeline { Bound, Number, Period, Time, Window }
import ./track { Gap, Reason, Sample, Track }

pub data Damaged { message: Text }

data SavedEvent {
  from_us: Time,
  to_us: Time,
  triggers: List<SavedTrigger>,
  loggers: List<SavedLogger>,
} where from_us <= to_us, "the window ends before it begins"

SavedEvent is Json { is_saved = true }

data SavedTrigger { time_us: Time, logger: Name }

data SavedLogger {
  name: Name,
  period_us: Period,
  oldest: Bound,
  missing: List<Missing>,
  samples: List<SavedSample>,
}

// Unlike a Span, this includes its last number.
data Missing { first: Number, last: Number, reason: Reason }

data SavedSample { number: Number, time_us: Time, microstrain: Int }

pub fn encode(collected: Event) -> Text {
  window = collected.window
  saved = SavedEvent {
    from_us: window.first,
    to_us: window.last,
    triggers: collected.triggers.map(each => SavedTrigger {
      time_us: each.time,
      logger: each.logger,
    }),
    loggers: collected.recordings.map(recording => saved_logger(recording, window)),
  }

  json.encode(saved) + "\n"
}

fn saved_logger(recording: Recording, window: Window) -> SavedLogger {
  // Each sample of the window is listed as saved or as missing, and never as both.
  claim every number: Int {
    (any range in result.missing { range.first <= number <= range.last })
      == (window.has(number * result.period_us) and not result.has(number))
  }

  // No sample is listed twice.
  claim every i in 0..result.samples.size {
    every j in 0..i { result.samples[j].number < result.samples[i].number }
  }

  claim every i in 0..result.missing.size {
    every j in 0..i { result.missing[j].last < result.missing[i].first }
  }

  // What's called overwritten had left the logger's memory, and what's called unfetched hadn't.
  claim every range in result.missing {
    match range.reason {
      :overwritten => range.last < recording.oldest
      :unfetched => range.first >= recording.oldest
    }
  }

  // Nothing that was fetched is left out or changed.
  claim result.name == recording.logger.name and result.period_us == recording.logger.period
  claim result.samples.size == recording.track.samples.size
  claim every i, sample in recording.track.samples {
    result.samples[i].number == sample.number
      and result.samples[i].microstrain == sample.microstrain
  }

  Logger { name, period } = recording.logger
  SavedLogger {
    name,
    period_us: period,
    oldest: recording.oldest,
    missing: recording.gaps(window).map(gap => {
      Missing { first: gap.numbers.start, last: gap.numbers.end - 1, reason: gap.reason }
    }),
    samples: recording.track.samples.map(sample => {
      SavedSample {
        number: sample.number,
        time_us: sample.number * period,
        microstrain: sample.microstrain,
      }
    }),
  }
}

spec fn SavedLogger.has(self, number: Int) -> Bool {
  any sample in @samples { sample.number == number }
}

// The missing ranges aren't read, since they follow from the rest.
pub fn decode(contents: [u8]) -> Event {
  saved = json.decode_saved<SavedEvent>(contents) catch e { fail Damaged { message: "{e}" } }
  window = Window { first: saved.from_us, last: saved.to_us }
  var recordings = List<Recording>()
  for logger in saved.loggers {
    recording = read_recording(logger, window)
    if recordings.any(other => other.logger == recording.logger) {
      fail Damaged { message: "{logger.name} is listed twice" }
    }

    recordings.push(recording)
  }

  triggers = saved.triggers.map(each => Trigger { time: each.time_us, logger: each.logger })
  Event.new(window, triggers, recordings)
}

fn read_recording(saved: SavedLogger, window: Window) -> Recording {
  claim if succeeds { result.is_within(window) }

  numbers = window.numbers(saved.period_us)
  var track = Track.new()
  for SavedSample { number, microstrain, .. } in saved.samples {
    if not (numbers.has(number) and track.push(Sample { number, microstrain })) {
      fail Damaged { message: "sample {number} of {saved.name} is out of place" }
    }
  }

  Recording {
    logger: Logger { name: saved.name, period: saved.period_us },
    track,
    oldest: saved.oldest,
  }
}

// Names sort by time, and have no colons, which some disks refuse.
pub fn name_for(window: Window) -> Text { "{stamp(window.first)}_{stamp(window.last)}.json" }

// Returns none if this isn't the name of an event's file.
pub fn window_named(name: Str) -> Window? {
  (from, some(to)) = (try name.strip_suffix(".json")).cut('_') else return none
  first = try read_stamp(from)
  last = try read_stamp(to)
  if first > last { return none }
  window = Window { first, last }
  if name_for(window) == name { window } else { none }
}

fn stamp(at: Time) -> Text {
  time.Timestamp.of(timeline.moment(at)).format_fixed(6).replace(":", "-")
}

fn read_stamp(text: Str) -> Time? {
  (date, some(time_of_day)) = text.cut('T') else return none
  Time.of((try time.parse("{date}T{time_of_day.replace("-", ":")}")).micros())
}
