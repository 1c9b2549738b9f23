import system { FakeStdout }

test "the demo shows a press at once, and catches every star" {
  var stdout = FakeStdout.new()
  with Console = edit stdout { main() }
  output = stdout.out.utf8_lossy()
  expect output.contains("lead    3 frames\n")
  expect output.contains("1      -      28      28\n2      right  28      29\n")
  expect output.contains("the saved score is 30.")
}
