import system { FakeLog, FakeStdout }

test "the picture has six panels, and gives each rule's verdict" {
  var stdout = FakeStdout.new()
  code = with Console = edit stdout, Log = FakeLog.new() { main() }
  picture = stdout.out.utf8_lossy()
  expect code == 0 and picture.count("<text") == 6
  expect picture.contains("Four points: smooth (C1)")
  expect picture.contains("Other weights: converges, smoothness undecided")
}
