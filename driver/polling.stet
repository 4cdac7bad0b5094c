// Spaces out the polls of a card that's busy.

// Returns the pause that follows each poll. They add up to `limit`, and the last is 0, so the card
// has had all of its time by the last poll.
//
// The driver has no clock, so the retries and tunings that a poll needs come on top of the limit.
// To keep the polls few, a pause grows to a 16th of the time so far, which is then also the most
// that's wasted on a card that has just finished.
pub fn pauses(shortest: Duration, limit: Duration) -> List<Duration> {
  require shortest > 0s, limit >= 0s

  var all = List<Duration>(), left = limit
  while left > 0s {
    decreases left.micros()

    pause = min(max(shortest, (limit - left) / 16), left)
    all.push(pause)
    left -= pause
  }

  all + [0s]
}
