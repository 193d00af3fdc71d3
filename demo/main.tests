import system { FakeLog, FakeStdout }

test "each read and timer reaches the thread, or is cleaned up" {
  var stdout = FakeStdout.new()
  code = with Console = edit stdout, Log = FakeLog.new() { main() }
  expect code == 0

  output = stdout.out.utf8_lossy()
  expect output.cut_text("\n\n").0 == """
    At 10, the timer went off.
    At 30, the first sleep ended: timed_out.
    At 30, block 7 has been read.
    At 30, the second sleep ended: interrupted.
    At 40, the timer went off.
    At 60, nobody is left to read block 8.
    """

  expect output.contains("  12 thread 1  | start kernel #2, delayed 0\n")
  expect output.ends_with("  60 thread 1  gone\n")
}
