import system { FakeStdout }

test "the demo reads a player's cards back, and refuses a damaged batch" {
  var stdout = FakeStdout.new()
  code = with Console = edit stdout { main() }
  expect code == 0
  output = stdout.out.utf8_lossy()
  expect output.starts_with("120000 cards in 5 batches: 5.1 bits each\n")
  expect output.contains("and gets back [0, 16, 32, 33, 67, 79, 80, 89, 89, 106, 118,")
  expect output.ends_with("batch 2: the data doesn't match its length or its checksum\n")
}
