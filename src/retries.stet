// Tells a range that a logger can't send from a poor link or a silent logger, and decides when such
// a range is tried again.
//
// A request that fails is repeated a few times, with no other in between, since on a poor link that
// one would take the turn that works. After such a round, the logger is asked for no samples until
// it answers. If the range then fails another round, it's stuck. Other samples go ahead of it, and
// it gets a round now and then.
import ./spans { Spans }
import ./timeline { Bound, Span }
import ./track { Track }

// No trips are heard during a round, so one whose requests stall ends after two of them.
const slow_round = 2s

const shortest_pause = 2s

// A stuck range is halved at each try, to get the samples around an unreadable one. The pieces take
// turns, so too many would make each wait long.
const most_pieces = 8

// What follows a failure: the same request after a pause, or one for no samples. `first_stuck` is
// `doubtful` too, and has the range that's stuck, if the logger had none before.
pub type Setback = repeated | doubtful | first_stuck(Span)

// The requests that have failed since the logger last answered: the latest, how many there are, and
// how long they took.
data Round { asked: Span, failures: Int, took: Duration }

pub type Retries {
  pub readonly stuck: Spans = Spans.new(),
  // A round has failed, and the logger hasn't answered since.
  pub readonly is_in_doubt: Bool = false,
  round: Round? = none,
  // The range that will be stuck if it fails another round.
  suspect: Span? = none,
  // The next try is for the first stuck range from here on.
  turn: Bound = 0,
  pause: Duration = shortest_pause,
  retry_at: MonotonicTime = MonotonicTime.distant_past(),
}
  // Whatever is asked for, five failures in a row are followed by a request that only brings trips.
  claim @is_in_doubt or @failures() < 5

pub fn Retries.failures(self) -> Int { @round?.failures else 0 }

pub fn Retries.new() -> Retries {
  claim result.stuck.list.is_empty() and not result.is_in_doubt

  Retries {}
}

// `took` is how long the request was under way. The samples from `next` on hadn't been taken when
// the logger last answered, so they aren't at fault.
pub fn Retries.note_failure(edit self, asked: Span, took: Duration, next: Bound) -> Setback {
  claim @failures() == (old self).failures() + 1

  // No other samples are put behind for this range's sake.
  claim every number: Int {
    if @stuck.has(number) { (old @stuck).has(number) or asked.has(number) }
  }

  var round = Round { asked, failures: @failures(), took: (@round?.took else 0s) + took }
  round.failures += 1
  @round = round
  had_stuck = not @stuck.list.is_empty()
  if round.failures < round_length(round.took >= slow_round, had_stuck) { return :repeated }
  @is_in_doubt = true
  failed = asked.clipped(Span { start: 0, end: next })

  // A range that stalls its requests takes no more than two thirds of the logger's time.
  @pause = max(shortest_pause, took)
  if asked.size() == 0 { return :repeated }
  if @stuck.covers(asked.start) {
    @turn = asked.end
    if @stuck.list.size < most_pieces {
      middle = asked.start + asked.size() / 2
      @stuck.put(Span { ..asked, end: middle })
      @stuck.put(Span { ..asked, start: middle })
    }
  } else if failed is some(range) and @suspect?.clipped(range) is not none {
    @stuck.put(range)
    @suspect = none
    if not had_stuck { return :first_stuck(range) }
  } else {
    @suspect = asked
  }

  :doubtful
}

// A logger with one stuck range may have many, and long rounds would hold up its later events.
table round_length(is_slow: Bool, has_stuck: Bool) -> Int {
  true  | _     => 2
  false | true  => 3
  false | false => 5
}

// A range is forgiven once the logger sends any of it.
pub fn Retries.note_answer(edit self, sent: Track, now: MonotonicTime) {
  claim not @is_in_doubt
  claim every number: Int {
    if @stuck.has(number) { (old @stuck).has(number) }
  }

  // The pause begins here, so that even on a slow link another request fits in it.
  if @is_in_doubt { @retry_at = now + @pause }
  @is_in_doubt = false
  @round = none
  if @suspect is some(asked) and sent.has_any_in(asked) { @suspect = none }
  @drop_stuck(span => sent.has_any_in(span))
}

pub fn Retries.drop_stuck(edit self, is_dropped: fn(Span) -> Bool) {
  @stuck = @stuck.filter(span => not is_dropped(span))
}

// Returns the stuck ranges in the order of their turns, or none of them during a pause or another
// range's round.
pub fn Retries.due(self, now: MonotonicTime) -> List<Span> {
  claim every span in result { @stuck.list.has(span) }

  if @round is some(round) {
    return @stuck.list.filter(span => span.clipped(round.asked) is not none)
  }

  if now < @retry_at { return [] }
  at = @stuck.count_below(@turn)
  @stuck.list[at..] + @stuck.list[..at]
}
