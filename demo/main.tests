import system { FakeLog, FakeStdout }

test "the demo prints its three answers" {
  var stdout = FakeStdout.new()
  code = with Console = edit stdout, Log = FakeLog.new() { main() }
  expect code == 0
  expect stdout.out.utf8_lossy().lines() == [
    "The truck carries 7400 kg, and earns 4350:",
    "  1 x generator",
    "  5 x pallet of tiles",
    "The streams use 6,800,000 bits a second:",
    "  match in 480p",
    "  news in 1080p",
    "  weather in 480p",
    "The payment of 30724 cents covers these invoices:",
    "  4999 cents",
    "  7425 cents",
    "  18300 cents",
  ]
}
