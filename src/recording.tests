import system { FakeDisk }
import ./memory { Usage }

with Fs, Disk, FileInfo, FileControl = FakeDisk.new()

fn header() -> Header {
  Header { program: "game", pid: 7, windows_ms: [100], first_scene: "menu" }
}

fn events() -> List<Event> {
  var memory = Snapshot.new()
  memory.add("/a\nb", Usage { loaded: 8192, touched: 4096 })
  [
    Event { at_ms: 0, what: :clear },
    Event { at_ms: 100, what: :reading(Reading { window_ms: 100, memory }) },
    Event { at_ms: 150, what: :mark(Mark { scene: "cave" }) },
    Event { at_ms: 200, what: :end },
  ]
}

fn write_sample() {
  writer = Writer.create("run", header())
  for event in events() { writer.add(event) }
  writer.sync()
}

fn read_events() -> List<Event> {
  var reader = Reader.open("run"), found = List<Event>()
  first_line = reader.header()
  expect first_line == header()
  while reader.next_event() is some(event) { found.push(event) }
  found
}

test "a recording that's cut at any byte reads back as the events that were finished" {
  write_sample()
  whole = copy Fs.files["run"]
  header_size = whole.find_or_end('\n') + 1
  for size in 0..=whole.size {
    Fs.files["run"] = whole[..size]
    if size < header_size {
      expect read_events() fails BadLine { .. }
    } else {
      expect read_events() == events()[..whole[header_size..size].count(byte => byte == '\n')]
    }
  }
}

test "a recording ends where a power cut left zeros, even if later lines survived" {
  write_sample()
  Fs.files["run"] = Fs.files["run"].replace("mark", [0, 0, 0, 0])
  expect read_events() == events()[..2]
}

test "the digest covers every byte, wherever the recording was cut" {
  write_sample()
  whole = Fs.files["run"].replace("mark", each("mark", "m\u{0}rk"))
  for size in whole.find_or_end('\n') + 1..=whole.size {
    Fs.files["run"] = whole[..size]
    var reader = Reader.open_hashed("run")
    _ = reader.header()
    while reader.next_event() is not none {}
    digest = reader.digest()
    expect digest == sha256.sha256(whole[..size])
  }
}

test "a damaged line isn't skipped" {
  write_sample()
  (good, bad) = each(
    (`"mark"`, `"mork"`),
    (`"at_ms":150`, `"at_ms":-150`),
    (`"touched":4096}}`, `"touched":0}}`),  // The regions no longer add up to the total.
    (`"touched":4096`, `"touched":9999`),
    (`"unmeasured"`, `"unmeasurid"`),  // These two members would otherwise be taken for 0.
    (`"touched"`, `"toucled"`),
  )
  Fs.files["run"] = Fs.files["run"].replace(good, bad)
  expect read_events() fails BadLine { .. }
}

test "an earlier recording isn't overwritten" {
  write_sample()
  expect Writer.create("run", header()) fails io.Error { reason: :exists, .. }
  expect read_events() == events()
}
