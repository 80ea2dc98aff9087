import system { FakeLog, FakeStdout }

test "the demo finds the hole in the top edge" {
  var stdout = FakeStdout.new()
  code = with Console = edit stdout, Log = FakeLog.new() { main() }
  expect code == 0
  expect stdout.out.utf8_lossy() == """
    The trace is out of tolerance.
    The worst gap is between 3.999999999992717 and 4.000000000007269,
    from (49.00, 60.00) to (53.00, 60.00).
    Segment 2 of the original strays from (52.50, 60.00) to (45.50, 60.00).

    """
}
