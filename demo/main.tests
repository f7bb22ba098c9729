import system { FakeLog, FakeStdout }

test "the demo finds that journals cite their own field" {
  var stdout = FakeStdout.new()
  code = with Console = edit stdout, Log = FakeLog.new() { main() }
  expect code == 0
  expect stdout.out.utf8_lossy().ends_with("""
    Assortativity by field: 0.664 (shuffles give -0.155 ± 0.201, p = 0.008)
    Assortativity by age:   0.711 (shuffles give -0.136 ± 0.304, p = 0.002)
    Gatekeeper paths:       3.000 (shuffles give 2.627 ± 1.424, p = 0.938)

    """)
}
