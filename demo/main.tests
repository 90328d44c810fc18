import system { FakeLog, FakeStdout }

// A crate that isn't gripped falls 4.954 m, and a chunk holds 2,048 crates.
test "gripped crates stay up, and the second episode reuses the first one's chunks" {
  var stdout = FakeStdout.new()
  code = with Console = edit stdout, Log = FakeLog.new() { main() }
  expect code == 0
  expect stdout.out.utf8_lossy().lines() == [
    "100 gripped, mean height 5.15 m, 4 chunks in use",
    "3000 gripped, mean height 8.02 m, 3 chunks in use",
    "4 chunks are back in the pool",
  ]
}
