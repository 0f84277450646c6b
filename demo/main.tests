import system { FakeStdout }

test "the demo reports on each station and each way of calling" {
  var stdout = FakeStdout.new()
  with Console = edit stdout { print_winter(1) }
  text = stdout.out.utf8_lossy()
  expect names.all(name => text.contains("\n{name} ")) and text.contains("\nneither ")
}
