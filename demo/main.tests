import system { FakeLog, FakeStdout }

test "the demo reads five words in two fetches, and leaves the secret alone" {
  var stdout = FakeStdout.new()
  code = with Console = edit stdout, Log = FakeLog.new() { main() }
  expect code == 0
  expect stdout.out.utf8_lossy() == """
    fetch 4..20
    fetch 36..60
    cost 80
    56..59 is "dog"
    4..9 is "quick"
    25..29 is forbidden
    16..19 is "fox"
    37..41 is "over"
    51..55 is "lazy"
    56..70 is past the end

    """
}

test "a request past the end of the file fails, and the others are still read" {
  wanted = [Range { start: 4, end: 9 }, Range { start: 100, end: 103 }]
  plan = readplan.plan(wanted, Source { cost_per_fetch: 20, cost_per_unit: 1 })
  answers = plan.fetches.map(fetch)
  expect plan.rebuild(0, answers) == "quick".bytes
  expect plan.rebuild(1, answers) fails :incomplete(1)
}
