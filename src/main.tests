// These helpers run the real main on a simulated machine. The tests that use them are in command/,
// which has a file for each subject.
import server/scenarios { CommandResult, run_command, write_file }

pub const lone_assistant = "--pages 1 --assistants 1 --readers 0 --nodes 1"

// Each run gets a new machine, whose only file is day.txt, if that's given.
pub fn run_tool(arguments: Str, day: [u8]? = none) -> CommandResult {
  var result = CommandResult {}
  scenarios.run(main, autostart: false, () => {
    if day is some(contents) { write_file("day.txt", contents) }
    result = run_command(arguments)
  })

  result
}

pub fn run_script(options: Str, day: [u8]) -> CommandResult {
  run_tool("{options} --script day.txt", day)
}

// Checks all that a script prints, and how the command ends. `printed` lacks its last line's end.
pub fn expect_script(options: Str, day: Str, printed: Str = "", refusal: Str? = none) {
  stdout = if printed.is_empty() { "" } else { "{printed}\n" }
  expect run_script(options, "{day}\n") == match refusal {
    none => CommandResult { stdout }
    some(message) => CommandResult { exit_code: 2, stdout, stderr: "glance: {message}\n" }
  }
}
