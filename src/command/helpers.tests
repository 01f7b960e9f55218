// What the tests of the whole command share. Each helper that runs it starts a simulated machine of
// its own, with the real main, so a test only has to say `with scenarios`.
import server/scenarios { CommandResult, run_command }
import /src/main

pub const spring_cup: [u8] = embed "../../examples/spring-cup.txt"

// The machine has the Spring Cup in a file named "cup".
pub fn with_tool(scene: fn()) {
  scenarios.run(main.main, autostart: false, files: [("cup", spring_cup)], scene)
}

pub fn run(arguments: Str, input: Str = "") -> CommandResult {
  var result = CommandResult {}
  with_tool(() => { result = run_command(arguments, input: input) })
  result
}

pub fn report_of(input: Str, arguments: Str = "-") -> Text { run(arguments, input).stdout }

pub fn expect_report(input: Str, printed: Str, arguments: Str = "-", exit_code: Int = 1) {
  expect run(arguments, input) == CommandResult { exit_code, stdout: printed }
}

// A schedule is refused in the same way with --reach as without.
pub fn expect_refusal(input: Str, message: Str) {
  for arguments in ["-", "--reach -"] {
    expect run(arguments, input) == CommandResult { exit_code: 2, stderr: "clashes: {message}\n" }
  }
}
