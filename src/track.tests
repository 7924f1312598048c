// Makes a track of these numbers, whose samples all have the same reading.
pub fn track_of(numbers: [Int], microstrain: Int = 0) -> Track {
  var track = Track.new()
  for number in numbers.sorted() { _ = track.push(Sample { number, microstrain }) }
  track
}

fn numbers_of(track: Track) -> List<Int> { track.samples.map(sample => Int(sample.number)) }

test "a sample can't be pushed twice or out of order" {
  var track = track_of([5])
  expect not track.push(Sample { number: 5, microstrain: 1 })
  expect not track.push(Sample { number: 4, microstrain: 1 })
  expect track.push(Sample { number: 6, microstrain: 1 })
}

test "adding fills in around what's held, and keeps the first reading of a number" {
  var track = track_of([1, 4, 5, 9], microstrain: 1)
  track.add(track_of([3, 4, 10], microstrain: 2))
  expect numbers_of(track) == [1, 3, 4, 5, 9, 10]
  expect track.samples.map(sample => sample.microstrain) == [1, 2, 1, 1, 1, 2]
}

test "a span is copied or removed exactly" {
  var track = track_of([1, 4, 5, 9])
  span = Span { start: 4, end: 9 }
  expect numbers_of(track.within(span)) == [4, 5]
  track.remove(number => span.has(number))
  expect numbers_of(track) == [1, 9]
}

test "a missing run is split where the logger's memory begins" {
  expect track_of([12, 13, 18]).gaps(Span { start: 10, end: 20 }, 16) == [
    Gap { numbers: Span { start: 10, end: 12 }, reason: :overwritten },
    Gap { numbers: Span { start: 14, end: 16 }, reason: :overwritten },
    Gap { numbers: Span { start: 16, end: 18 }, reason: :unfetched },
    Gap { numbers: Span { start: 19, end: 20 }, reason: :unfetched },
  ]
}

type Small = Int where 0 <= it <= 24

test "the gaps match a look at each number" (
  held: [Small],
  start: Small,
  size: Small,
  oldest: Small,
) {
  numbers = held.map(number => Int(number))
  gaps = track_of(numbers).gaps(Span { start, end: start + size }, oldest)
  for number in 0..50 {
    expected: List<Reason> = if not (start <= number < start + size) or numbers.has(number) {
      []
    } else if number < oldest {
      [:overwritten]
    } else {
      [:unfetched]
    }

    expect gaps.filter(gap => gap.numbers.has(number)).map(gap => gap.reason) == expected
  }
}
