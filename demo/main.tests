import system { FakeLog, FakeStdout }

test "the camera rides out the warmth, and leaves the new card blank" {
  var stdout = FakeStdout.new()
  code = with Console = edit stdout, Log = FakeLog.new() { main() }
  expect code == 0
  expect stdout.out.utf8_lossy() == """
    Card 1001: third generation, 4096 GiB
      1200 mV, 8 lanes, addressed in pages
      .....................###########|###########.................... delay 32
    The camera warms to 81 °C during a burst.
      8 of 8 photos are known to be saved
      ########.........................................###########|### delay 60
    The card is swapped during the next burst.
      stopped: the card was swapped or lost power, so it has to be mounted again
      0 of 8 photos are known to be saved
    Card 2002: first generation, 1 GiB
      3300 mV, 4 lanes, addressed in bytes
      ########.........................................###########|### delay 60
    The rest of that burst is tried again.
      stopped: a request is meant for another card
      0 of 8 photos are known to be saved
      blocks written to the new card: 0

    """
}
