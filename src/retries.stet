// Tells a file's range that a logger can't send from a logger that's silent, and decides when such
// a range is tried again.
//
// After a request for a range fails, the logger is asked for no samples until it answers. If the
// range fails several times though the logger answers in between, it's stuck. Other samples then go
// ahead of it, and it gets a try now and then.
import ./spans { Spans }
import ./timeline { Bound, Span }
import ./track { Track }

const failures_until_stuck = 3
const shortest_pause = 2s

// A stuck range is halved at each try, to get the samples around an unreadable one. The pieces take
// turns, so too many would make each wait long.
const most_pieces = 8

// `first_stuck` and `more_stuck` say whether the logger had a stuck range before this failure.
pub type Setback = doubtful | first_stuck | more_stuck

pub type Retries {
  pub readonly stuck: Spans = Spans.new(),
  // A request for a range has failed, and the logger hasn't answered since.
  pub readonly is_in_doubt: Bool = false,
  // The range that last failed, and how many more failures will make it stuck.
  suspect: Span? = none,
  tries_left: Size = 0,
  // The next try is for the first stuck range from here on.
  turn: Bound = 0,
  pause: Duration = shortest_pause,
  retry_at: MonotonicTime = MonotonicTime.distant_past(),
}

pub fn Retries.new() -> Retries {
  claim result.stuck.list.is_empty() and not result.is_in_doubt

  Retries {}
}

// `took` is how long the request was under way.
pub fn Retries.note_failure(edit self, asked: Span, took: Duration) -> Setback {
  // No other samples are put behind for this range's sake.
  claim every number: Int {
    if @stuck.has(number) { (old @stuck).has(number) or asked.has(number) }
  }

  had_stuck = not @stuck.list.is_empty()
  @is_in_doubt = true

  // A range that stalls its requests takes no more than half of the logger's time.
  @pause = max(shortest_pause, took)
  if @stuck.covers(asked.start) {
    @turn = asked.end
    if @stuck.list.size < most_pieces {
      middle = asked.start + asked.size() / 2
      @stuck.put(Span { ..asked, end: middle })
      @stuck.put(Span { ..asked, start: middle })
    }
  } else {
    if @suspect?.end != asked.end { @tries_left = failures_until_stuck }
    @suspect = asked
    if @tries_left > 1 { @tries_left -= 1 } else { @stuck.put(asked) }
  }

  if had_stuck { :more_stuck } else if @stuck.list.is_empty() { :doubtful } else { :first_stuck }
}

// A range is forgiven once the logger sends any of it.
pub fn Retries.note_answer(edit self, sent: Track, now: MonotonicTime) {
  claim not @is_in_doubt
  claim every number: Int {
    if @stuck.has(number) { (old @stuck).has(number) }
  }

  // The pause begins here, so that even on a slow link another request fits in it.
  if @is_in_doubt { @retry_at = now + @pause }
  @is_in_doubt = false
  if @suspect is some(asked) and sent.has_any_in(asked) { @suspect = none }
  @drop_stuck(span => sent.has_any_in(span))
}

pub fn Retries.drop_stuck(edit self, is_dropped: fn(Span) -> Bool) {
  @stuck = @stuck.filter(span => not is_dropped(span))
}

// Returns the stuck ranges in the order of their turns, or none of them during a pause.
pub fn Retries.due(self, now: MonotonicTime) -> List<Span> {
  claim every span in result { @stuck.list.has(span) }

  if now < @retry_at { return [] }
  at = @stuck.count_below(@turn)
  @stuck.list[at..] + @stuck.list[..at]
}
