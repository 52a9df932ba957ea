import system { FakeLog, FakeStdout }

test "each recording gets its own verdict" {
  var stdout = FakeStdout.new()
  code = with Console = edit stdout, Log = FakeLog.new() { main() }
  expect code == 0

  printed = stdout.out.utf8_lossy()
  expect printed.lines().filter(line => line.contains(": ")) == [
    "The charge waits for the stock service: matched",
    "The charge starts just before the stock service replies: uncertain",
    "  in doubt: reserve (span 5 on stock) may or may not end before charge (span 7 on web) "
      + "starts, as the clock of web minus that of stock is between -5002 ms and -4996 ms",
    "The charge doesn't wait at all: mismatched",
    "  blocked: reserve (span 5 on stock) doesn't end before charge (span 7 on web) starts",
    "A span was lost: uncertain",
    "  in doubt: spans were lost, including 8",
  ]
}
