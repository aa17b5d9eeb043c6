import system { FakeStdout }

test "the demo finds the two faults and no others" {
  var stdout = FakeStdout.new()
  with Console = edit stdout { main() }
  text = stdout.out.utf8_lossy()
  expect text.lines().filter(line => line.starts_with("FAILED"))
    == ["FAILED at sizes 3-64.", "FAILED at size 6."]
  expect text.count("Passed at") == 5
}
