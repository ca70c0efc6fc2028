import system { FakeLog, FakeStdout }

test "the picture has every mark in the score, a clef on each line and each bar's line" {
  var stdout = FakeStdout.new()
  code = with Console = edit stdout, Log = FakeLog.new() { main() }
  picture = stdout.out.utf8_lossy()
  expect code == 0 and picture.starts_with("<svg")
  expect picture.count("<text ") == score.sum(row => row.words().count())

  // The first word is half its width past the clef and the padding.
  expect picture.contains(`<text x="67" y="20">Through</text>`)
  expect picture.count(`class="clef" transform="translate(0 `) == 3
  expect picture.count(`class="bar-line"`) == bar_count
  expect picture.count(`class="bar-line" x="758"`) == 3
}
