// Tests the command as a whole: the files in examples/, the exit codes and random schedules. The
// tests of each rule are in command/, by subject.
import random
import tasks
import server/scenarios { CommandResult, start_command }
import ./command/helpers {
  expect_refusal, expect_report, report_of, run, spring_cup, with_first_game, with_tool,
}
import ./cup_model { random_cup }
import ./tournament_model

const readme: [u8] = embed "../README.md"
const first_cup: [u8] = embed "../examples/first-cup.txt"
const first_cup_report: [u8] = embed "../examples/first-cup.out"
const spring_cup_report: [u8] = embed "../examples/spring-cup.out"
const midday_lines: [u8] = embed "../examples/spring-cup-midday.txt"
const midday_report: [u8] = embed "../examples/spring-cup-midday.out"

test "the first example gets its report" with scenarios {
  expect_report(first_cup.utf8_lossy(), first_cup_report.utf8_lossy())
}

test "README.md shows the first example and its report whole, and the midday report" {
  lines = each(first_cup, first_cup_report, midday_report)
    .utf8_lossy()
    .lines()
    .map(line => if line.is_empty() { "" } else { "    {line}" })
  expect readme.contains("\n\n{lines.join("\n")}\n\n")
}

test "the example's clashes are reported, with exit code 1" with scenarios {
  expect run("cup") == CommandResult { exit_code: 1, stdout: spring_cup_report.utf8_lossy() }
}

test "halfway through the example, the clashes that are left are reported" with scenarios {
  expect_report(spring_cup.utf8_lossy() + midday_lines.utf8_lossy(), midday_report.utf8_lossy())
}

test "a schedule with no clashes exits with 0" with scenarios {
  expect_report(
    with_first_game("A, B"),
    "No clashes in 1 game, whatever the results.\n",
    exit_code: 0,
  )
}

test "bad input exits with 2, and gets no report" with scenarios {
  expect run("x")
    == CommandResult { exit_code: 2, stderr: "clashes: \"x\": no such file or folder\n" }
  expect_refusal(with_first_game("A, B") + "coach Ann: Z", `line 8: there's no team named "Z"`)
  expect run("").exit_code == 2
}

test "a reader that goes away ends the tool with 141" with scenarios {
  with_tool(() => {
    process = start_command("cup")
    process.close_output()
    expect process.wait_for_exit(1m) == 141
  })
}

test "what's printed is what playing out every outcome finds" (seed: u64) with scenarios {
  set_time_limit(120s)
  var rng = random.new(seed)
  (cup, invalid) = random_cup(edit rng)
  checked = run("--all -", cup.text())
  count = tournament_model.check_report(cup, checked.stdout)
  expect checked.exit_code == if count == 0 { 0 } else { 1 }
  tournament_model.check_reach(cup, report_of(cup.text(), "--reach -"))
  for text in invalid {
    refusal = run("-", text)
    expect refusal.exit_code == 2 and refusal.stdout == "" and refusal.stderr.contains(" twice, ")
  }
}

test "partway through, what's printed is what the outcomes that are left have" (seed: u64)
    with scenarios {
  set_time_limit(120s)
  var rng = random.new(seed)
  (planned, _) = random_cup(edit rng)
  (cup, input) = planned.under_way(edit rng)
  checked = run("--all -", input)
  count = tournament_model.check_report(cup, checked.stdout)
  expect checked.exit_code == if count == 0 { 0 } else { 1 }
  tournament_model.check_reach(cup, report_of(input, "--reach -"))
}

test "damaged input is refused or checked, with no panic or hang" (position: u16, new_byte: u8?) {
  var input = concat([each(midday_lines[..0], midday_lines), spring_cup])
  index = Int(position) % input.size
  if new_byte is some(byte) { input[index] = byte } else { input.truncate(index) }
  _ = tasks.isolated(limits: tasks.Limits { cpu: :total(5s), memory: 1 << 28 }, () => {
    plan = schedule.parse(input) catch mistake { return mistake.message.size }
    report.of_clashes(plan, clashes.find_left(plan), lists_all_cases: true).size
  })
}
