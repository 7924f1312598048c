// The collector's decisions about saved files that have unfetched ranges.
part of collector

// `noticed_at` is when it was first found to have something new.
data Unfilled { window: Window, noticed_at: MonotonicTime? = none, attempt: Attempt = :pending }

// A fill that's put off for lack of time is still pending.
type Attempt = pending | failed(retry_at: MonotonicTime)

// Takes note of a file as it is on the disk, in place of any that it overlaps.
pub fn Collector.note_file(edit self, file: Outline) {
  at = @count_unfilled_before(file.window)
  var replaced = file.window
  while @unfilled.get(at) is some(earlier) and earlier.window.overlaps(file.window) {
    replaced = replaced.joined(@unfilled.remove(at).window)
  }

  for edit source in @sources {
    source.backlog.replace(replaced.numbers(source.logger.period), file.gaps_of(source.logger))
  }

  if @sources.any(source => source.has_news(file.window) or source.is_awaited_by(file.window)) {
    @unfilled.insert(at, Unfilled { window: file.window })
  }
}

fn Collector.count_unfilled_before(self, window: Window) -> Int {
  @unfilled.partition_point(file => file.window.last < window.first)
}

// Returns the oldest run of these samples that a file lacks and the logger may still send.
fn Source.oldest_run_for_files(self, numbers: Span, skipped: Spans = Spans.new()) -> Span? {
  @backlog.first_lacking(try numbers.clipped(@not_overwritten()), skipped)
}

fn Source.not_overwritten(self) -> Span { Span { ..timeline.all_numbers, start: @memory.start } }

fn Source.is_awaited_by(self, file: Window) -> Bool {
  @oldest_run_for_files(file.numbers(@logger.period)) is not none
}

fn Source.has_news(self, file: Window) -> Bool {
  @backlog.has_news(file.numbers(@logger.period), @memory.start)
}

// Returns the windows of the files that are ready to be filled, in the order to fill them.
pub fn Collector.due_fills(edit self, now: MonotonicTime) -> List<Window> {
  claim identical(self, Collector { ..old self, unfilled: @unfilled })

  var due = List<Window>()
  if not @sources.any(source => source.has_news(timeline.all_time)) { return [] }
  for edit file in @unfilled {
    window = file.window
    if not @sources.any(source => source.has_news(window)) { continue }
    noticed_at = file.noticed_at else now
    file.noticed_at = noticed_at
    if file.attempt is :failed(retry_at) and now < retry_at { continue }
    if @sources.any(source => source.is_due(window, noticed_at, now - @patience)) {
      due.push(window)
    }
  }

  @samples_first(due)
}

// A logger that was dead for months has thousands of files that only need to be marked as
// overwritten, and those can wait.
fn Collector.samples_first(self, files: [Window]) -> List<Window> {
  files.filter(file => @has_samples_for(file)) + files.filter(file => not @has_samples_for(file))
}

fn Collector.has_samples_for(self, file: Window) -> Bool {
  @sources.any(source => source.backlog.arrived.has_any_in(file.numbers(source.logger.period)))
}

// The logger has news for the file, and either that's all of it, or no more has come since
// `quiet_since`. The rest of a stuck range isn't on its way, whatever else the logger sends.
fn Source.is_due(
  self,
  file: Window,
  noticed_at: MonotonicTime,
  quiet_since: MonotonicTime,
) -> Bool {
  is_sending =
    @delivered_at > quiet_since and not @retries.stuck.ranges.overlaps(file.numbers(@logger.period))
  @has_news(file) and (not @is_awaited_by(file) or (noticed_at <= quiet_since and not is_sending))
}

// Returns the windows of the files that overlap this one and have anything new, ready or not.
pub fn Collector.fills_during(self, window: Window) -> List<Window> {
  var found = List<Window>()
  for file in @unfilled[@count_unfilled_before(window)..] {
    if not file.window.overlaps(window) { break }
    if @sources.any(source => source.has_news(file.window)) { found.push(file.window) }
  }

  found
}

// Returns the windows of all the files that have anything new, in the order to fill them.
pub fn Collector.all_fills(self) -> List<Window> {
  @samples_first(@fills_during(timeline.all_time))
}

// Returns what has arrived for a file. It stays here until `note_file` shows that the file has it.
pub fn Collector.fill_for(self, file: Window) -> Fill {
  claim result.window == file and result.recordings.size == @sources.size
  claim every i, source in @sources { source.is_filled_as(file, result.recordings[i]) }

  Fill.new(file, @sources.map(source => source.fill_for(file)))
}

spec fn Source.is_filled_as(self, file: Window, recording: Recording) -> Bool {
  recording.logger == @logger and recording.oldest == @memory.start and every sample: Sample {
    recording.track.samples.has(sample)
      == (@backlog.arrived.samples.has(sample) and file.has(sample.number * @logger.period))
  }
}

fn Source.fill_for(self, file: Window) -> Recording {
  claim @is_filled_as(file, result)

  track = @backlog.arrived.within(file.numbers(@logger.period))
  Recording { logger: @logger, track, oldest: @memory.start }
}

pub fn Collector.note_failed_fill(edit self, file: Window, retry_at: MonotonicTime) {
  claim identical(self, Collector { ..old self, unfilled: @unfilled })

  at = @count_unfilled_before(file)
  if at < @unfilled.size and @unfilled[at].window == file {
    @unfilled[at].attempt = :failed(retry_at)
  }
}

pub fn Collector.has_fill_failed(self, file: Window) -> Bool {
  @unfilled.get(@count_unfilled_before(file)) is some(found)
    and found.window == file
    and found.attempt is :failed(_)
}

// Returns the time of the oldest sample that any logger has said it has, or 0 if none has answered.
pub fn Collector.held_since(self) -> Time {
  times = @sources.filter_map(source => {
    if source.memory.end == 0 { return none }
    Time.of(try source.memory.start.checked_mul(source.logger.period))
  })

  times.min() else 0
}
