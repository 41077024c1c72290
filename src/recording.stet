// The file that `record` writes, and `report` and `plan` read. It has a line of JSON for the
// header, and then one for each event, in the order that they happened. It holds only what was
// seen, so the same recording can be judged against any amount of memory.
import io
import json { Json }
import sha256 { Sha256 }
import ./memory { Snapshot }

// A length of time, or a time since the recording began. No Duration is longer.
pub type Millis = Int where 0 <= it <= 1 << 51

pub type Lengths = List<Millis> where not it.is_empty()

pub data Header { program: Text, pid: Int, windows_ms: Lengths, first_scene: Text }

pub fn Header.longest_ms(self) -> Millis {
  claim @windows_ms.has(result) and every length in @windows_ms { length <= result }

  @windows_ms.max() else panic("a header has at least one length")
}

pub data Event { at_ms: Millis, what: What }

pub type What =
  | mark(Mark)                 // the tester marked a scene change
  | clear                      // the flags are about to be cleared
  | reading(Reading)           // the flags have been read, which ends a window
  | last_reading(LastReading)  // the window that was open at the stop, which is never valid
  | end

pub data Mark { scene: Text }
pub data Reading { window_ms: Millis, memory: Snapshot }
pub data LastReading { memory: Snapshot }

pub Header is Json { is_saved = true }
pub Event is Json { is_saved = true }
pub What is Json { tag = :member("type") }

pub type Writer { file: io.File }

// Fails if the file exists, since it may hold a playtest that can't be repeated.
pub fn Writer.create(path: Path, header: Header) -> Writer {
  file = io.create_new(path, replacing: none)
  file.add(json.encode(header) + "\n")
  file.sync()
  io.sync_parent(path)
  Writer { file }
}

// A part of the line may have been written, so nothing can follow it.
pub data NotWritten { failure: io.Error }

// This doesn't sync, since a slow disk would then stretch the windows.
pub fn Writer.add(self, event: Event) {
  @file.add(json.encode(event) + "\n") catch failure { fail NotWritten { failure } }
}

pub fn Writer.sync(self) { @file.sync() }

// Reads an event at a time, since a long playtest makes a large file.
pub type Reader { input: io.Reader, line_number: Size = 0, hash: Sha256? = none }

pub data BadLine { line_number: Size, reason: Text }

pub fn BadLine.message(self, file: Str) -> Text { "{file}: line {@line_number}: {@reason}" }

pub fn Reader.open(path: Path) -> Reader { Reader { input: io.reader(path) } }

// Also hashes the bytes as they're read, since a pipe can't be read twice.
pub fn Reader.open_hashed(path: Path) -> Reader {
  Reader { input: io.reader(path), hash: Sha256.new() }
}

// The recording ends before a last line with no newline, which the recorder didn't finish, or
// before a line with zeros in it, which a power cut leaves where writes were lost.
fn Reader.next_line(edit self) -> List<u8>? {
  @line_number += 1
  start = @input.position()
  line = try @input.read_until('\n')
  is_finished = @input.position() - start > line.size
  if edit @hash is some(hash) {
    hash.add(line)
    if is_finished { hash.add("\n") }
  }

  if is_finished and not line.has(0) { line } else { none }
}

// Blames the line that was read last.
pub fn Reader.bad_line(self, reason: Text) -> BadLine {
  BadLine { line_number: @line_number, reason }
}

pub fn Reader.header(edit self) -> Header {
  line = @next_line() else fail @bad_line("it isn't a recording")
  json.decode<Header>(line) catch e { fail @bad_line("it isn't a recording: {e}") }
}

// A damaged line is never skipped, since it may have been a scene change or a region's only touch.
pub fn Reader.next_event(edit self) -> Event? {
  line = try @next_line()
  json.decode_strict<Event>(line) catch e { fail @bad_line("{e}") }
}

pub spec fn was_just_read(event: Event) -> Bool {
  last Reader.next_event returned some(next) and identical(next, event)
}

// Returns the hash of the whole file, including whatever follows a cut.
pub fn Reader.digest(edit self) -> [u8; 32] {
  edit hash = @hash else panic("the reader came from open_hashed")
  while @input.next() is some(chunk) { hash.add(chunk) }
  hash.digest()
}
