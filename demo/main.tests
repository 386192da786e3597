import system { FakeLog, FakeStdout }

test "the demo factors, searches and repairs" {
  var stdout = FakeStdout.new()
  code = with Console = edit stdout, Log = FakeLog.new() { main() }
  expect code == 0
  expect stdout.out.utf8_lossy().lines() == [
    "The factors of x^23 + 1:",
    "  (x + 1)^1",
    "  (x^11 + x^9 + x^7 + x^6 + x^5 + x + 1)^1",
    "  (x^11 + x^10 + x^6 + x^5 + x^4 + x^2 + 1)^1",
    "Irreducible trinomials of degree 127, leaving out their mirror images:",
    "  x^127 + x + 1",
    "  x^127 + x^7 + 1",
    "  x^127 + x^15 + 1",
    "  x^127 + x^30 + 1",
    "  x^127 + x^63 + 1",
    "GF(2^64) reduces by fold.",
    "The lost block was \"carries \".",
  ]
}
