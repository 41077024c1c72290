// The tester's scene marks, which are the lines of standard input.
import io
import tasks

pub type Marks {
  pub readonly has_ended: Bool = false,
  unfinished_line: List<u8> = [],
  count: Int = 0,
}

pub fn Marks.new() -> Marks { Marks {} }

// A bare Enter still marks a change, for a tester who has no time to type.
fn Marks.name(edit self, line: [u8]) -> Text {
  @count += 1
  name = line.trim()
  if name.is_empty() { "scene {@count}" } else { name.utf8_lossy() }
}

fn Marks.add_input(edit self, bytes: [u8]) -> List<Text> {
  var names = List<Text>()
  for byte in bytes {
    if byte == '\n' {
      names.push(@name(replace(edit @unfinished_line, [])))
    } else {
      @unfinished_line.push(byte)
    }
  }

  names
}

// Waits up to `limit` for input, and returns the scenes that it names.
pub fn Marks.wait(edit self, limit: Duration) -> List<Text> {
  (_, input) = tasks.race(() => tasks.sleep(limit), () => Stdin.read(65_536))
  match input {
    :ok(bytes) => @add_input(bytes)
    :timed_out | :canceled => []
    :closed => {
      @has_ended = true
      if @unfinished_line.is_empty() { [] } else { @add_input("\n") }
    }
    :failed(reason) => fail io.Error { path: "standard input", reason }
    :malformed => fail io.Error { path: "standard input", reason: :other }
  }
}
