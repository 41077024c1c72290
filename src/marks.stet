// The tester's scene marks, which are the lines of standard input.
import io
import system
import tasks

// How long to wait for input that's already on its way.
pub const delay = 5ms

pub type Marks {
  pub readonly has_ended: Bool = false,
  unfinished_line: List<u8> = [],
  count: Int = 0,
  scenes: Set<Text>,
}

pub fn Marks.new(first_scene: Text) -> Marks { Marks { scenes: Set.of([first_scene]) } }

// Scenes of the same name are pooled, so a name that's made up mustn't be an earlier scene's.
fn Marks.unused_name(self) -> Text {
  var number = @count
  while @scenes.has("scene {number}") { number += 1 }
  "scene {number}"
}

// A bare Enter still marks a change, for a tester who has no time to type.
fn Marks.name(edit self, line: [u8]) -> Text {
  @count += 1
  typed = line.trim()
  name = if typed.is_empty() { @unused_name() } else { system.decode_file_name(typed) }
  @scenes.add(name)
  name
}

fn Marks.add_input(edit self, bytes: [u8]) -> List<Text> {
  var names = List<Text>()
  for byte in bytes {
    if byte == '\n' {
      names.push(@name(replace(edit @unfinished_line, [])))
    } else {
      @unfinished_line.push(byte)
    }
  }

  names
}

type Input = bytes(List<u8>) | nothing | closed

// A terminal that's closed fails the read. No more marks can come, so that's the input's end.
fn lost_input(reason: system.FsError) -> Input {
  Log.line("stopping: {io.Error { path: "standard input", reason }}")
  :closed
}

fn read_input(limit: Duration) -> Input {
  (_, input) = tasks.race(() => tasks.sleep(limit), () => Stdin.read(65_536))
  match take input {
    :ok(bytes) => :bytes(bytes)
    :timed_out | :canceled => :nothing
    :closed => :closed
    :failed(reason) => lost_input(reason)
    :malformed => lost_input(:other)
  }
}

// Waits up to `limit` for input, and returns the scenes that it names. A mark that has already
// arrived can take several reads, so this reads on after a part of a line.
pub fn Marks.wait(edit self, limit: Duration) -> List<Text> {
  // It never says that there's no mark while more input may be waiting.
  claim if succeeds and result.is_empty() { last read_input returned :nothing | :closed }

  var input = read_input(limit)
  while input is :bytes(bytes) {
    scenes = @add_input(bytes)
    if not scenes.is_empty() { return scenes }
    input = read_input(delay)
  }

  if input is :nothing { return [] }
  @has_ended = true
  if @unfinished_line.is_empty() { [] } else { @add_input("\n") }
}
