import system { FakeStdout }

const readme: [u8] = embed "../README.md"
const source: [u8] = embed "alarm.stet"

test "README.md shows this example, and what it prints" {
  var stdout = FakeStdout.new()
  with Console = edit stdout { expect main() == 0 }
  expect readme.contains(source.replace("import wakeup", "import snow/wakeup"))
  expect readme.contains(concat(["```text\n", stdout.out, "```\n"]))
}
