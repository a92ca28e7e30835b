import system { FakeLog, FakeStdout }

test "each write wins over those that its replica had seen, and Pune's is refused" {
  var stdout = FakeStdout.new()
  code = with Console = edit stdout, Log = FakeLog.new() { main() }
  expect code == 0
  expect stdout.out.utf8_lossy().lines() == [
    "oslo writes red at 2027-01-06T12:00:00.000Z#0@oslo",
    "lima takes red",
    "lima writes blue at 2027-01-06T12:00:00.000Z#2@lima",
    "oslo takes blue",
    "pune writes green at 2027-01-06T12:01:00.000Z#0@pune",
    "oslo refuses green: the peer's stamp is 59.96s ahead, and max_ahead is 500ms",
    "oslo writes gold at 2027-01-06T12:00:00.030Z#1@oslo",
    "lima takes gold",
  ]
}
