// What a command should print and exit with.
import server/scenarios { CommandResult, run_command, write_file }

with scenarios

const golden = embed "../golden/"

pub fn error_lines(messages: [Text]) -> Text { messages.map(line => "touched: {line}\n").join("") }

// The command prints this file of src/golden/, and gives these reasons on standard error.
pub fn printed(name: Str, exit_code: Int = 0, reasons: [Text] = []) -> CommandResult {
  file = golden.first_where(file => file.0 == name) else panic("there's no such golden file")
  CommandResult { exit_code, stdout: file.1.utf8_lossy(), stderr: error_lines(reasons) }
}

pub fn refusal(message: Str) -> CommandResult {
  CommandResult { exit_code: 2, stderr: "touched: {message}\n" }
}

pub fn report_on(contents: Str, options: Str = "") -> CommandResult {
  write_file("run", contents)
  run_command("report run --budget 40M {options}")
}
