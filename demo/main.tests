import system { FakeLog, FakeStdout }

test "the demo prints its suggestions before and after the cancellation" {
  var stdout = FakeStdout.new()
  code = with Console = edit stdout, Log = FakeLog.new() { main() }
  expect code == 0
  expect stdout.out.utf8_lossy() == """
    With pasta and wine:
      sauce (0.0243)
        in 3 of the 3 baskets with pasta
      olives (0.0090)
        in 2 of the 3 baskets with wine
      cheese (0.0003)
        in 2 of the 3 baskets with wine
        in 2 of the 3 baskets with pasta
    An order is canceled.
    With pasta and wine:
      sauce (0.0181)
        in 3 of the 3 baskets with pasta
      cheese (0.0020)
        in 2 of the 2 baskets with wine
        in 2 of the 3 baskets with pasta

    """
}
