// What a command should print and exit with.
import server/scenarios { CommandResult, run_command, write_file }

with scenarios

const expected_reports = embed "../golden/reports/"
const expected_plans = embed "../golden/plans/"

pub fn refusal(message: Str) -> CommandResult {
  CommandResult { exit_code: 2, stderr: "touched: {message}\n" }
}

pub fn report_on(contents: Str, options: Str = "") -> CommandResult {
  write_file("run", contents)
  run_command("report run --budget 40M {options}")
}

pub fn expected_report(name: Str) -> Text {
  file = expected_reports.first_where(file => file.0 == name) else panic("there's no such report")
  file.1.utf8_lossy()
}

pub fn error_lines(messages: [Text]) -> Text { messages.map(line => "touched: {line}\n").join("") }

pub fn not_judged(report_name: Str, reasons: [Text]) -> CommandResult {
  CommandResult { exit_code: 3, stdout: expected_report(report_name), stderr: error_lines(reasons) }
}

pub fn expected_plan(name: Str, exit_code: Int = 0, reasons: [Text] = []) -> CommandResult {
  file = expected_plans.first_where(file => file.0 == name) else panic("there's no such plan")
  CommandResult { exit_code, stdout: file.1.utf8_lossy(), stderr: error_lines(reasons) }
}
