import system { FakeLog, FakeStdout }

test "the demo reworks every line" {
  var stdout = FakeStdout.new()
  with Console = edit stdout, Log = FakeLog.new() { main() }
  expect stdout.out.ends_with(
    "[red] = 0xf00\n[green] = 0x0f0\n[blue] = 0x00f\n\nCopied red, green, blue\n"
  )
}
