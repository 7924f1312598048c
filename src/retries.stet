// What becomes of a request that fails. This tells a range that a logger can't send from a poor
// link or a silent logger, in four stages, which the file follows in order.
//
// 1. The request is repeated a few times, with no other in between, since on a poor link that one
//    would take the turn that works. These tries are a round.
// 2. After a round the logger is in doubt, and is asked for no samples until it answers. If the
//    range then fails another round, it's stuck, and other samples go ahead of it.
// 3. A stuck range is halved until each piece has been sent, or is one unreadable sample.
// 4. The unreadable samples are tried again now and then.
import backoff
import ./spans { Spans }
import ./timeline { Bound, Span }
import ./track { Track }

// The pauses between tries stay short, because a logger goes on overwriting while it's out of
// reach.
const first_retry_delay = 100ms
const longest_retry_delay = 2s

// The tries in a round.
const long_round = 5
const short_round = 3

// No trips are heard during a round, so one that has taken this long ends after two tries.
const slow_round = 2s

// Short rounds never get through a poor link. So while no samples come, one in this many is long.
const rounds_per_long_one = 8

const shortest_stuck_pause = 2s

// With this many pieces, the oldest are finished first, so that the list stops growing.
const many_pieces = 1000

pub data Failure {
  asked: Span,
  took: Duration,
  // A file lacks all of these samples.
  is_for_file: Bool,
  // The most samples in a reply.
  batch: Bound,
  // The samples from here on hadn't been taken when the logger last answered.
  untaken_from: Bound,
}

// What a failure means, and how soon the next request follows.
pub type Setback =
  // It counts against the logger, and the request is repeated after the pause.
  | outage(pause: Duration)
  // The same, but it was for a file's range or a stuck one, so it doesn't count.
  | excused(pause: Duration)
  // It was for a file's range, and is repeated at once.
  | hurried
  // A request for no samples follows at once. If the logger had no stuck range and now has, this
  // gives it.
  | round_over(first_stuck: Span?)

// The requests that have failed since the logger last answered.
data Streak {
  // The latest of them, how many there are, and how long they took.
  asked: Span = Span { start: 0, end: 0 },
  failures: Int = 0,
  took: Duration = 0s,
  // Each pause is longer than the last. This differs from `failures` because a hurried repeat has
  // no pause, and the pauses begin again when the round ends.
  pauses: Int = 0,
}

// What the rounds so far have shown about the link.
data LinkQuality {
  // How many rounds have failed since samples last came, and whether those took a long one.
  vain_rounds: Size = 0,
  is_poor: Bool = false,
  // A range has got stuck, and every request for no samples has been answered since. So the logger
  // isn't just busy, and a pause for each of many such ranges would only hold up its later events.
  is_responsive: Bool = false,
}

pub type Retries {
  streak: Streak = Streak {},
  link: LinkQuality = LinkQuality {},
  // A round has failed, and the logger hasn't answered since.
  pub readonly is_in_doubt: Bool = false,
  // The range that will be stuck if it fails another round.
  suspect: Span? = none,
  pub readonly stuck: Stuck = Stuck {},
}
  // Whatever is asked for, five failures in a row are followed by a request that only brings trips.
  claim @is_in_doubt or @failures() < 5

pub fn Retries.failures(self) -> Int { @streak.failures }

pub fn Retries.new() -> Retries {
  claim result.stuck.ranges.list.is_empty() and not result.is_in_doubt

  Retries {}
}

pub fn Retries.note_failure(edit self, failure: Failure) -> Setback {
  claim @failures() == (old self).failures() + 1

  // No other samples are put behind for this range's sake.
  claim every number: Int {
    if @stuck.has(number) { (old @stuck).has(number) or failure.asked.has(number) }
  }

  // However many pieces there are, a sample only counts as unreadable once it has failed by itself.
  claim every number: Int {
    if @stuck.is_unreadable(number) {
      (old @stuck).is_unreadable(number)
        or (failure.asked.start == number and failure.asked.size() == 1)
    }
  }

  @count(failure)
  if @is_in_doubt { @stuck.set_pause(@streak.took) }
  if failure.asked.size() == 0 {
    @link.is_responsive = false
    :outage(@next_pause())
  } else if @is_in_doubt {
    :round_over(@end_round(failure))
  } else {
    @repeat(failure)
  }
}

// Stage 1: a round.

fn Retries.count(edit self, failure: Failure) {
  @streak.asked = failure.asked
  @streak.failures += 1
  @streak.took += failure.took
  if @streak.failures >= round_length(@streak.took, @link, @stuck) { @is_in_doubt = true }
}

// A logger with one stuck range may have many, and long rounds would hold up its later events.
fn round_length(took: Duration, link: LinkQuality, stuck: Stuck) -> Int {
  if took >= slow_round { return 2 }
  is_long_one_due = (link.vain_rounds + 1) % rounds_per_long_one == 0
  if stuck.is_empty() or link.is_poor or is_long_one_due { long_round } else { short_round }
}

fn Retries.repeat(edit self, failure: Failure) -> Setback {
  if @stuck.ranges.overlaps(failure.asked) { return :excused(@next_pause()) }
  if not failure.is_for_file { return :outage(@next_pause()) }
  if @link.is_responsive { :hurried } else { :excused(@next_pause()) }
}

fn Retries.next_pause(edit self) -> Duration {
  @streak.pauses += 1
  backoff.delay_after(@streak.pauses, first_retry_delay, longest_retry_delay)
}

// Stage 2: the end of a round, and the answer that follows it.

// Returns the range that has got stuck, if the logger had none before.
fn Retries.end_round(edit self, failure: Failure) -> Span? {
  // The next request is for the trips, so it doesn't inherit the round's long pause.
  @streak.pauses = 0
  @link.vain_rounds += 1
  if @stuck.is_retried_by(failure.asked) {
    @stuck.note_failed_round(failure.asked)
    return none
  }

  range = @at_fault(failure) else {
    @suspect = failure.asked
    return none
  }

  is_first = @stuck.is_empty()
  @stuck.add(range)
  @suspect = none
  @link.is_responsive = true
  if is_first { range } else { none }
}

// Returns none unless this is the suspect's second round. Only one reply's samples can be at fault,
// and only those that have been taken. But right after a stuck range, it takes twice as many as
// that has, so that a long run of unreadable samples is soon passed.
fn Retries.at_fault(self, failure: Failure) -> Span? {
  Failure { asked, batch, untaken_from, .. } = failure
  if @suspect?.clipped(asked) is none { return none }
  earlier = @stuck.ranges.first_from(asked.start - 1)
  passed = if earlier is some(range) and range.end == asked.start { range.size() } else { 0 }
  asked.clipped(Span { start: 0, end: min(untaken_from, asked.start + max(batch, 2 * passed)) })
}

pub fn Retries.note_answer(edit self, sent: Track, now: MonotonicTime) {
  claim not @is_in_doubt
  claim every number: Int {
    if @stuck.has(number) { (old @stuck).has(number) }
  }

  // The pause begins here, so that even on a slow link another request fits in it.
  if @is_in_doubt { @stuck.begin_pause(now) }
  failures = @failures()
  @is_in_doubt = false
  @streak = Streak {}
  if @suspect is some(asked) and sent.has_any_in(asked) { @suspect = none }
  first = sent.samples.first() else return
  @link.vain_rounds = 0
  @link.is_poor = failures >= short_round
  @stuck.note_sent(Span {
    start: first.number,
    end: sent.samples[sent.samples.size - 1].number + 1,
  })
}

// Stages 3 and 4: the stuck ranges.

pub type Stuck {
  pub readonly ranges: Spans = Spans.new(),
  // The parts of the ranges that are yet to be asked for by themselves.
  pieces: Spans = Spans.new(),
  // With no pieces left, the next try is for the first range from here on. Each lap tries another
  // of its samples.
  turn: Bound = 0,
  laps: Size = 0,
  // The time that's left for other samples after a failed round, and when it ends.
  pause: Duration = shortest_stuck_pause,
  retry_at: MonotonicTime = MonotonicTime.distant_past(),
}

pub spec fn Stuck.has(self, number: Int) -> Bool { @ranges.has(number) }

spec fn Stuck.is_unreadable(self, number: Int) -> Bool {
  @ranges.has(number) and not @pieces.has(number)
}

fn Stuck.is_empty(self) -> Bool { @ranges.list.is_empty() }

fn Stuck.add(edit self, range: Span) {
  @ranges.put(range)
  @halve(range)
}

fn Stuck.halve(edit self, range: Span) {
  claim identical(self, Stuck { ..old self, pieces: @pieces })
  claim every number: Int {
    @pieces.has(number) == ((old @pieces).has(number) or range.has(number))
  }

  @pieces.remove(range)
  middle = range.start + range.size() / 2
  @pieces.put(Span { ..range, end: middle })
  @pieces.put(Span { ..range, start: middle })
}

fn Stuck.is_retried_by(self, asked: Span) -> Bool {
  @pieces.overlaps(asked) or @ranges.contains(asked.start)
}

// A piece is halved, or is unreadable if it's one sample. An unreadable range passes its turn on.
fn Stuck.note_failed_round(edit self, asked: Span) {
  if @pieces.overlaps(asked) {
    if asked.size() > 1 { @halve(asked) } else { @pieces.remove(asked) }
  } else if @ranges.first_from(asked.start) is some(range) {
    if asked.start < @turn { @laps += 1 }
    @turn = range.end
  }
}

fn Stuck.note_sent(edit self, numbers: Span) {
  if @pieces.overlaps(numbers) {
    @ranges.remove(numbers)
    @pieces.remove(numbers)
  } else {
    // A sample that was unreadable has been sent, so the rest of its range gets its place back.
    @ranges.remove_overlapping(numbers)
  }
}

// A range that stalls its requests takes no more than half of the time that others need.
fn Stuck.set_pause(edit self, round_took: Duration) {
  @pause = max(shortest_stuck_pause, round_took)
}

fn Stuck.begin_pause(edit self, now: MonotonicTime) { @retry_at = now + @pause }

pub fn Retries.drop_stuck(edit self, is_dropped: fn(Span) -> Bool) {
  @stuck.ranges = @stuck.ranges.filter(span => not is_dropped(span))
  @stuck.pieces = @stuck.pieces.filter(span => not is_dropped(span))
}

// Returns the stuck samples that are due a try. Nothing cuts into a round.
pub fn Retries.due(self, now: MonotonicTime, is_idle: Bool) -> Span? {
  claim if result is some(span) {
    every number in span.start..span.end { @stuck.has(number) }
  }

  if @failures() > 0 { @stuck.ranges.first_within(@streak.asked) } else { @stuck.due(now, is_idle) }
}

// The pieces don't wait for the pause if the logger is idle, with no other samples to send.
fn Stuck.due(self, now: MonotonicTime, is_idle: Bool) -> Span? {
  is_paused = now < @retry_at
  if (is_idle or not is_paused) and @next_piece() is some(piece) {
    return @ranges.first_within(piece)
  }

  if is_paused { none } else { @ranges.first_from(@turn) else @ranges.list.first() }
}

// Unreadable samples come in runs, so the good ones are likeliest to be at the ends of a stuck
// range, or else in a large piece. The oldest range is the first to be overwritten.
fn Stuck.next_piece(self) -> Span? {
  pieces = @pieces.list
  outer = pieces.first_where(piece => @is_at_an_end(piece)) else {
    return if pieces.size < many_pieces { pieces.min_by(piece => -piece.size()) } else { pieces[0] }
  }

  range = try @ranges.first_from(outer.start)
  last = @pieces.first_from(range.end - 1) else return outer
  if last.end == range.end and last.size() > outer.size() { last } else { outer }
}

fn Stuck.is_at_an_end(self, piece: Span) -> Bool {
  not @ranges.contains(piece.start - 1) or not @ranges.contains(piece.end)
}

// Returns what to ask for, of the wanted samples that are due: all of a piece, or else just one.
pub fn Stuck.part_to_try(self, wanted: Span) -> Span {
  require wanted.size() > 0
  claim wanted.start <= result.start < result.end <= wanted.end

  if @pieces.overlaps(wanted) { return wanted }
  start = wanted.start + @laps % wanted.size()
  Span { start, end: start + 1 }
}
