// Tells a range that a logger can't send from a poor link or a silent logger, and decides when such
// a range is tried again.
//
// A request that fails is repeated a few times, with no other in between, since on a poor link that
// one would take the turn that works. After such a round, the logger is asked for no samples until
// it answers. If the range then fails another round, it's stuck, and other samples go ahead of it.
//
// A stuck range is halved until each piece has been sent, or is one unreadable sample. Those are
// then tried again now and then.
import ./spans { Spans }
import ./timeline { Bound, Span }
import ./track { Track }

// The tries in a round.
const long_round = 5
const short_round = 3

// No trips are heard during a round, so one that has taken this long ends after two tries.
const slow_round = 2s

const shortest_pause = 2s

// With this many pieces, the oldest are finished first, so that the list stops growing.
const many_pieces = 1000

// What follows a failure: the same request after a pause or at once, or one for no samples.
// `first_stuck` is `doubtful` too, and has the range that's stuck, if the logger had none before.
pub type Setback = repeated | hurried | doubtful | first_stuck(Span)

// The requests that have failed since the logger last answered: the latest, how many there are, and
// how long they took.
data Round { asked: Span, failures: Int, took: Duration }

pub type Retries {
  pub readonly stuck: Spans = Spans.new(),
  // The parts of the stuck ranges that are yet to be asked for by themselves.
  pieces: Spans = Spans.new(),
  // A round has failed, and the logger hasn't answered since.
  pub readonly is_in_doubt: Bool = false,
  round: Round? = none,
  // How many rounds have failed since samples last came, and whether those took a long one.
  vain_rounds: Size = 0,
  is_link_poor: Bool = false,
  // A range has got stuck, and every request for no samples has been answered since. So the logger
  // isn't just busy, and a pause for each of many such ranges would only hold up its later events.
  is_hurried: Bool = false,
  // The range that will be stuck if it fails another round.
  suspect: Span? = none,
  // With no pieces left, the next try is for the first stuck range from here on. Each lap tries
  // another of its samples.
  turn: Bound = 0,
  laps: Size = 0,
  pause: Duration = shortest_pause,
  retry_at: MonotonicTime = MonotonicTime.distant_past(),
}
  // Whatever is asked for, five failures in a row are followed by a request that only brings trips.
  claim @is_in_doubt or @failures() < 5

pub fn Retries.failures(self) -> Int { @round?.failures else 0 }

spec fn Retries.is_unreadable(self, number: Int) -> Bool {
  @stuck.has(number) and not @pieces.has(number)
}

pub fn Retries.new() -> Retries {
  claim result.stuck.list.is_empty() and not result.is_in_doubt

  Retries {}
}

// `took` is how long the request was under way, and `batch` is the most samples in a reply. Those
// from `next` on hadn't been taken when the logger last answered, so they aren't at fault.
pub fn Retries.note_failure(
  edit self,
  asked: Span,
  took: Duration,
  batch: Bound,
  next: Bound,
) -> Setback {
  claim @failures() == (old self).failures() + 1

  // No other samples are put behind for this range's sake.
  claim every number: Int {
    if @stuck.has(number) { (old @stuck).has(number) or asked.has(number) }
  }

  // However many pieces there are, a sample only counts as unreadable once it has failed by itself.
  claim every number: Int {
    if @is_unreadable(number) {
      (old self).is_unreadable(number) or (asked.start == number and asked.size() == 1)
    }
  }

  var round = Round { asked, failures: @failures(), took: (@round?.took else 0s) + took }
  round.failures += 1
  @is_in_doubt = @is_in_doubt or round.failures >= @length_of(round)
  @round = round
  if asked.size() == 0 { @is_hurried = false }
  if not @is_in_doubt {
    return if @is_hurried and not @stuck.overlaps(asked) { :hurried } else { :repeated }
  }

  // A range that stalls its requests takes no more than half of the time that others need.
  @pause = max(shortest_pause, round.took)
  if asked.size() == 0 { return :repeated }
  @vain_rounds += 1
  if @pieces.overlaps(asked) {
    if asked.size() > 1 { @halve(asked) } else { @pieces.remove(asked) }
  } else if @stuck.first_from(asked.start) is some(range) and range.has(asked.start) {
    if asked.start < @turn { @laps += 1 }
    @turn = range.end
  } else if @suspect?.clipped(asked) is not none and @at_fault(asked, batch, next) is some(range) {
    is_first = @stuck.list.is_empty()
    @stuck.put(range)
    @halve(range)
    @suspect = none
    @is_hurried = true
    if is_first { return :first_stuck(range) }
  } else {
    @suspect = asked
  }

  :doubtful
}

// Only one reply's samples can be at fault. But right after a stuck range, it takes twice as many
// as that has, so that a long run of unreadable samples is soon passed.
fn Retries.at_fault(self, asked: Span, batch: Bound, next: Bound) -> Span? {
  earlier = @stuck.first_from(asked.start - 1)
  passed = if earlier is some(range) and range.end == asked.start { range.size() } else { 0 }
  asked.clipped(Span { start: 0, end: min(next, asked.start + max(batch, 2 * passed)) })
}

fn Retries.halve(edit self, range: Span) {
  claim identical(self, Retries { ..old self, pieces: @pieces })
  claim every number: Int {
    @pieces.has(number) == ((old @pieces).has(number) or range.has(number))
  }

  @pieces.remove(range)
  middle = range.start + range.size() / 2
  @pieces.put(Span { ..range, end: middle })
  @pieces.put(Span { ..range, start: middle })
}

// A logger with one stuck range may have many, and long rounds would hold up its later events. But
// short ones never get through a poor link, so now and then a long one finds out.
fn Retries.length_of(self, round: Round) -> Int {
  if round.took >= slow_round { return 2 }
  if @stuck.list.is_empty() or @is_link_poor or @vain_rounds % 8 == 7 {
    long_round
  } else {
    short_round
  }
}

pub fn Retries.note_answer(edit self, sent: Track, now: MonotonicTime) {
  claim not @is_in_doubt
  claim every number: Int {
    if @stuck.has(number) { (old @stuck).has(number) }
  }

  // The pause begins here, so that even on a slow link another request fits in it.
  if @is_in_doubt { @retry_at = now + @pause }
  failures = @failures()
  @is_in_doubt = false
  @round = none
  if @suspect is some(asked) and sent.has_any_in(asked) { @suspect = none }
  first = sent.samples.first() else return
  @vain_rounds = 0
  @is_link_poor = failures >= short_round
  numbers = Span { start: first.number, end: sent.samples[sent.samples.size - 1].number + 1 }
  if @pieces.overlaps(numbers) {
    @stuck.remove(numbers)
    @pieces.remove(numbers)
  } else {
    // A sample that was unreadable has been sent, so the rest of its range gets its place back.
    @stuck.remove_overlapping(numbers)
  }
}

pub fn Retries.drop_stuck(edit self, is_dropped: fn(Span) -> Bool) {
  @stuck = @stuck.filter(span => not is_dropped(span))
  @pieces = @pieces.filter(span => not is_dropped(span))
}

// Returns the stuck samples that are due a try. The pieces don't wait for the pause if the logger
// is idle, with no other samples to send.
pub fn Retries.due(self, now: MonotonicTime, is_idle: Bool) -> Span? {
  claim if result is some(span) {
    every number in span.start..span.end { @stuck.has(number) }
  }

  if @round is some(round) { return @stuck.first_within(round.asked) }
  is_paused = now < @retry_at
  if (is_idle or not is_paused) and @next_piece() is some(piece) {
    return @stuck.first_within(piece)
  }

  if is_paused { none } else { @stuck.first_from(@turn) else @stuck.list.first() }
}

// Unreadable samples come in runs, so the good ones are likeliest to be at the ends of a stuck
// range, or else in a large piece. The oldest range is the first to be overwritten.
fn Retries.next_piece(self) -> Span? {
  pieces = @pieces.list
  outer = pieces.first_where(piece => @is_at_an_end(piece)) else {
    return if pieces.size < many_pieces { pieces.min_by(piece => -piece.size()) } else { pieces[0] }
  }

  range = try @stuck.first_from(outer.start)
  last = @pieces.first_from(range.end - 1) else return outer
  if last.end == range.end and last.size() > outer.size() { last } else { outer }
}

fn Retries.is_at_an_end(self, piece: Span) -> Bool {
  not @stuck.contains(piece.start - 1) or not @stuck.contains(piece.end)
}

// Returns what to ask for, of the wanted samples that are due: all of a piece, or else just one.
pub fn Retries.part_to_try(self, wanted: Span) -> Span {
  require wanted.size() > 0
  claim wanted.start <= result.start < result.end <= wanted.end

  if @pieces.overlaps(wanted) { return wanted }
  start = wanted.start + @laps % wanted.size()
  Span { start, end: start + 1 }
}
