import system { FakeLog, FakeStdout }

const expected: [u8] = embed "expected.txt"

test "the cursor and the beam stay on their cells" {
  var stdout = FakeStdout.new()
  code = with Console = edit stdout, Log = FakeLog.new() { main() }
  expect code == 0 and stdout.out.utf8_lossy() == expected.utf8_lossy()
}
