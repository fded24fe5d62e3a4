import system { FakeLog, FakeStdout }

test "the demo prints its suggestions before and after the cancellation" {
  var stdout = FakeStdout.new()
  code = with Console = edit stdout, Log = FakeLog.new() { main() }
  expect code == 0
  expect stdout.out.utf8_lossy() == """
    With pasta and wine:
      sauce (0.30)
        in 3 of the 3 baskets with pasta
      olives (0.17)
        in 2 of the 3 baskets with wine
      cheese (0.07)
        in 2 of the 3 baskets with pasta
        in 2 of the 3 baskets with wine
    An order is canceled.
    With pasta and wine:
      sauce (0.29)
        in 3 of the 3 baskets with pasta
      cheese (0.11)
        in 2 of the 2 baskets with wine
        in 2 of the 3 baskets with pasta

    """
}
