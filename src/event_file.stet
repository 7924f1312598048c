// An event's file: its JSON, and its name, which gives its window.
import json { Json }
import time
import ./event { Event, Logger, Name, Recording, Trigger }
import ./timeline { Bound, Number, Period, Time, Window }
import ./track { Gap, Reason, Sample, Track }

pub data Damaged { message: Text }

data SavedEvent {
  from_us: Time,
  to_us: Time,
  triggers: List<SavedTrigger>,
  loggers: List<SavedLogger>,
} where from_us <= to_us, "the window ends before it begins"

SavedEvent is Json { is_saved = true }

data SavedTrigger { time_us: Time, logger: Name }

data SavedLogger {
  name: Name,
  period_us: Period,
  oldest: Bound,
  missing: List<Missing>,
  samples: List<SavedSample>,
}

// Unlike a Span, this includes its last number.
data Missing { first: Number, last: Number, reason: Reason }

data SavedSample { number: Number, time_us: Time, microstrain: Int }

pub fn encode(collected: Event) -> Text {
  // It's one line, which any reader of JSON takes to mean the saved event.
  claim result.ends_with("\n")
    and json.spells(result.bytes[..result.size - 1], saved_event(collected))

  json.encode(saved_event(collected)) + "\n"
}

fn saved_event(collected: Event) -> SavedEvent {
  claim result.matches(collected)

  // Each logger's samples are accounted for over the window that the file gives.
  claim every i, recording in collected.recordings {
    result.loggers[i]
      == saved_logger(recording, Window { first: result.from_us, last: result.to_us })
  }

  window = collected.window
  SavedEvent {
    from_us: window.first,
    to_us: window.last,
    triggers: collected.triggers.map(each => SavedTrigger {
      time_us: each.time,
      logger: each.logger,
    }),
    loggers: collected.recordings.map(recording => saved_logger(recording, window)),
  }
}

// They have the same window, triggers and loggers.
spec fn SavedEvent.matches(self, collected: Event) -> Bool {
  @from_us == collected.window.first
    and @to_us == collected.window.last
    and (every trigger: Trigger {
      collected.triggers.has(trigger) == any each in @triggers {
        each.time_us == trigger.time and each.logger == trigger.logger
      }
    })
    and @loggers.size == collected.recordings.size
    and every i, logger in @loggers { logger.matches(collected.recordings[i]) }
}

// They have the same logger, `oldest` and readings.
spec fn SavedLogger.matches(self, recording: Recording) -> Bool {
  @name == recording.logger.name
    and @period_us == recording.logger.period
    and @oldest == recording.oldest
    and @samples.size == recording.track.samples.size
    and every i, sample in recording.track.samples {
      @samples[i].number == sample.number and @samples[i].microstrain == sample.microstrain
    }
}

fn saved_logger(recording: Recording, window: Window) -> SavedLogger {
  proved require recording.is_within(window)

  // Each saved sample has the time that it was taken at, which is in the window.
  claim every sample in result.samples {
    sample.time_us == sample.number * result.period_us and window.has(sample.time_us)
  }

  // Each sample of the window is listed as saved or as missing, and never as both.
  claim every number: Int {
    (any range in result.missing { range.first <= number <= range.last })
      == (window.has(number * result.period_us) and not result.has(number))
  }

  // No sample is listed twice.
  claim every i in 0..result.samples.size {
    every j in 0..i { result.samples[j].number < result.samples[i].number }
  }

  claim every i in 0..result.missing.size {
    every j in 0..i { result.missing[j].last < result.missing[i].first }
  }

  claim every range in result.missing { range.first <= range.last }

  // What's called overwritten had left the logger's memory, and what's called unfetched hadn't.
  claim every range in result.missing {
    match range.reason {
      :overwritten => range.last < result.oldest
      :unfetched => range.first >= result.oldest
    }
  }

  // Nothing that was fetched is left out or changed.
  claim result.matches(recording)

  Logger { name, period } = recording.logger
  SavedLogger {
    name,
    period_us: period,
    oldest: recording.oldest,
    missing: recording.gaps(window).map(gap => {
      Missing { first: gap.numbers.start, last: gap.numbers.end - 1, reason: gap.reason }
    }),
    samples: recording.track.samples.map(sample => {
      SavedSample {
        number: sample.number,
        time_us: sample.number * period,
        microstrain: sample.microstrain,
      }
    }),
  }
}

spec fn SavedLogger.has(self, number: Int) -> Bool {
  any sample in @samples { sample.number == number }
}

// The missing ranges aren't read, since they follow from the rest.
pub fn decode(contents: [u8]) -> Event {
  claim succeeds == (json.decode_saved<SavedEvent>(contents) returns saved and saved.is_sound())
  claim if succeeds {
    json.decode_saved<SavedEvent>(contents) returns saved and saved.matches(result)
  }

  read_event(json.decode_saved<SavedEvent>(contents) catch e { fail Damaged { message: "{e}" } })
}

// As `encode` writes a file, this comes after its triggers and before all of its samples.
pub const end_of_triggers = `],"loggers":[`

// `start` is a whole file, or enough of one to include `end_of_triggers`.
pub fn decode_triggers(start: [u8]) -> List<Trigger> {
  (head, some(_)) = start.cut_bytes(end_of_triggers) else return decode(start).triggers
  decode(concat([head, end_of_triggers, "]}"])).triggers
}

// A file reads back as the event that was written.
pub proof fn reads_back(collected: Event) {
  claim decode(encode(collected).bytes) returns back
    and back.window == collected.window
    and back.recordings == collected.recordings
    and every trigger: Trigger {
      back.triggers.has(trigger) == collected.triggers.has(trigger)
    }
}

spec fn SavedEvent.is_sound(self) -> Bool {
  every i, logger in @loggers {
    logger.is_sound(Window { first: @from_us, last: @to_us }) and every j in 0..i {
      @loggers[j].name != logger.name or @loggers[j].period_us != logger.period_us
    }
  }
}

spec fn SavedLogger.is_sound(self, window: Window) -> Bool {
  every i, sample in @samples {
    window.has(sample.number * @period_us) and (i == 0 or @samples[i - 1].number < sample.number)
  }
}

fn read_event(saved: SavedEvent) -> Event {
  claim succeeds == saved.is_sound()
  claim if succeeds { saved.matches(result) }

  window = Window { first: saved.from_us, last: saved.to_us }
  var recordings = List<Recording>()
  for logger in saved.loggers {
    recording = read_recording(logger, window)
    if recordings.any(other => other.logger == recording.logger) {
      fail Damaged { message: "{logger.name} is listed twice" }
    }

    recordings.push(recording)
  }

  triggers = saved.triggers.map(each => Trigger { time: each.time_us, logger: each.logger })
  Event.new(window, triggers, recordings)
}

fn read_recording(saved: SavedLogger, window: Window) -> Recording {
  claim succeeds == saved.is_sound(window)
  claim if succeeds { result.is_within(window) and saved.matches(result) }

  numbers = window.numbers(saved.period_us)
  var track = Track.new()
  for SavedSample { number, microstrain, .. } in saved.samples {
    if not (numbers.has(number) and track.push(Sample { number, microstrain })) {
      fail Damaged { message: "sample {number} of {saved.name} is out of place" }
    }
  }

  Recording {
    logger: Logger { name: saved.name, period: saved.period_us },
    track,
    oldest: saved.oldest,
  }
}

// Names sort by time, and have no colons, which some disks refuse. A window's first file has the
// plain name, and any later editions are numbered from 2.
pub fn name_for(window: Window, edition: Int = 1) -> Text {
  suffix = if edition > 1 { "-{edition}" } else { "" }
  "{stamp(window.first)}_{stamp(window.last)}{suffix}.json"
}

// Returns none if this isn't the name of an event's file.
pub fn window_named(name: Str) -> Window? {
  (from, some(rest)) = (try name.strip_suffix(".json")).cut('_') else return none
  (to, some(suffix)) = rest.cut('Z') else return none
  edition = if suffix.is_empty() { 1 } else { try suffix.trim_prefix("-").to_int() }
  first = try read_stamp(from)
  last = try read_stamp("{to}Z")
  if first > last { return none }
  window = Window { first, last }
  if name_for(window, edition) == name { window } else { none }
}

fn stamp(at: Time) -> Text {
  time.Timestamp.of(timeline.moment(at)).format_fixed(6).replace(":", "-")
}

fn read_stamp(text: Str) -> Time? {
  (date, some(time_of_day)) = text.cut('T') else return none
  Time.of((try time.parse("{date}T{time_of_day.replace("-", ":")}")).micros())
}
