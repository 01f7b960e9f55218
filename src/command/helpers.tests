// What the tests of the whole command share. Each helper that runs it starts a simulated machine of
// its own, with the real main, so a test only has to say `with scenarios`.
import server/scenarios { CommandResult, run_command }
import /src/main

pub const spring_cup: [u8] = embed "../../examples/spring-cup.txt"

// The machine has the Spring Cup in a file named "cup".
pub fn with_tool(scene: fn()) {
  scenarios.run(main.main, autostart: false, files: [("cup", spring_cup)], scene)
}

pub fn run(arguments: Str, input: Str = "") -> CommandResult {
  var result = CommandResult {}
  with_tool(() => { result = run_command(arguments, input: input) })
  result
}

pub fn report_of(input: Str, arguments: Str = "-") -> Text { run(arguments, input).stdout }

pub fn expect_report(input: Str, printed: Str, arguments: Str = "-", exit_code: Int = 1) {
  expect run(arguments, input) == CommandResult { exit_code, stdout: printed }
}

// A schedule is refused in the same way with --reach as without.
pub fn expect_refusal(input: Str, message: Str) {
  for arguments in ["-", "--reach -"] {
    expect run(arguments, input) == CommandResult { exit_code: 2, stderr: "clashes: {message}\n" }
  }
}

// Returns the first four lines of a schedule that's played on North.
pub fn one_field(length: Int, extra: Int, rest: Int) -> Text {
  "fields: North\n{settings(length, extra, rest)}"
}

// Returns the first five lines of a schedule that's played on North and South.
pub fn two_fields(length: Int, extra: Int, rest: Int, walk: Int = 10) -> Text {
  "fields: North, South\nwalk: {walk}\n{settings(length, extra, rest)}"
}

// Returns the first seven lines of a schedule, in which A play B from 09:00 to 10:00 at the latest.
pub fn with_first_game(teams: Str) -> Text {
  two_fields(length: 50, extra: 10, rest: 30, walk: 0)
    + "teams: {teams}\ngame G1: 09:00, North, A vs B\n"
}

fn settings(length: Int, extra: Int, rest: Int) -> Text {
  "length: {length}\nextra: {extra}\nrest: {rest}\n"
}
