import system { FakeLog, FakeStdout }

test "the visitor is refused three times, and jumps three times" {
  var stdout = FakeStdout.new()
  code = with Console = edit stdout, Log = FakeLog.new() { main() }
  expect code == 0
  expect stdout.out.utf8_lossy() == """
    Under the awning
      refused: not enough headroom
    Up the bank
      refused: too steep
    Onto the very edge of the terrace, which is at z = -5
      jumped to (1.0, 1.0, -5.3) with the fade at 1
      head at (1.0, 2.6, -5.3), play area turned 0 degrees
    Over the far side
      refused: no ground in reach
    Near the lookout
      jumped to (1.0, 1.0, -9.5) with the fade at 1
      head at (1.0, 2.6, -9.5), play area turned 0 degrees
    Back to the lawn, turning right
      jumped to (1.2, 0.0, 0.4) with the fade at 1
      head at (1.2, 1.7, 0.4), play area turned 90 degrees

    """
}
