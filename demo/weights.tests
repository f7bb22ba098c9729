import system { FakeLog, FakeStdout }

test "the example prints what the README shows" {
  var stdout = FakeStdout.new()
  code = with Console = edit stdout, Log = FakeLog.new() { main() }
  expect code == 0
  expect stdout.out.utf8_lossy() == """
                 biology  physics  (unlabeled)
    biology        150.0      5.0            -
    physics          5.0     40.0            -
    (unlabeled)      7.5        -            -

    assortativity 0.857
    2 to 0 through 3: representative, strength 5
    cutoff 0: 8 paths
    cutoff 5: 3 paths
    cutoff 8: 0 paths

    """
}
