// How both a report and a plan show names, sizes and verdicts.
import printf
import system
import ./memory { Amount }

// Names come from the game and the tester, and mustn't be able to control the terminal. What
// can't be shown is escaped, so that two such names don't look alike.
pub fn safe(name: Str) -> Text { "{system.unquoted_line(name)}" }

pub fn size(amount: Int?) -> Text { printf.format_size(amount else return "-", :binary) }

pub fn indented(table_text: Str) -> Text { table_text.lines().map(line => "  {line}\n").join("") }

// The verdict on a scene that needs more than it may have, as in `OVER by 2.0 MiB, undersampled`.
pub fn excess(word: Str, amount: Int, is_undersampled: Bool) -> Text {
  "{word} by {size(amount)}" + if is_undersampled { ", undersampled" } else { "" }
}

// A verdict as the first table has it, with notes of what wasn't seen.
pub fn with_notes(take verdict: Text, unmeasured: Amount, unread_windows: Size) -> Text {
  if unmeasured > 0 { verdict += " (leaves out {size(unmeasured)} unmeasured)" }
  if unread_windows > 0 {
    verdict += " ({unread_windows.with_noun("window", "windows")} unread)"
  }

  verdict
}
