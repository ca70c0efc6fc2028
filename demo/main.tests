import system { FakeLog, FakeStdout }

test "the picture has every mark in the score" {
  var stdout = FakeStdout.new()
  code = with Console = edit stdout, Log = FakeLog.new() { main() }
  picture = stdout.out.utf8_lossy()
  expect code == 0 and picture.starts_with("<svg")
  expect picture.count("<text ") == score.sum(row => row.words().count())
  expect picture.contains(`<text x="35" y="20">Through</text>`)
}
