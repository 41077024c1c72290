// Makes up recordings, for `report` and `plan` to read.
import json
import ../recording { Event, Header, Lengths, Mark, Reading, What }
import ../samples { window }

pub const sample_recording: Str = embed "../golden/recording.jsonl"

pub const mib = 1 << 20

// A sweep of one window for each amount, in a game with a heap of 64 MiB and an unused movie.
pub fn sweeps(heap_mib: [Int]) -> List<What> {
  var events = List<What>()
  for touched in heap_mib {
    reading = window(1000, [("[heap]", 64 * mib, touched * mib), ("/game/movies.pak", 32 * mib, 0)])
    events += [:clear, :reading(reading)]
  }

  events
}

pub fn visit(scene: Str, heap_mib: [Int]) -> List<What> {
  [What.mark(Mark { scene })] + sweeps(heap_mib)
}

// These events all happen at one time.
pub fn lines_at(at_ms: Int, events: [What]) -> Text {
  events.map(what => json.encode(Event { at_ms, what }) + "\n").join("")
}

// Only windows take time, and each begins at its sweep's clear.
pub fn lines_from(start_ms: Int, events: [What]) -> Text {
  var text = "", at_ms = start_ms, cleared_ms = start_ms
  for what in events {
    if what is :clear { cleared_ms = at_ms }
    if what is :reading(reading) { at_ms = cleared_ms + reading.window_ms }
    text += lines_at(at_ms, [what])
  }

  text
}

pub fn recording_of(
  events: [What],
  first_scene: Str = "menu",
  windows_ms: Lengths = [1000],
) -> Text {
  header = Header { program: "game", pid: 7, windows_ms, first_scene }
  json.encode(header) + "\n" + lines_from(0, events)
}

// Each is a name, the MiB loaded and the MiB touched.
pub type Regions = List<(Text, Int, Int)>

pub fn in_mib(regions: Regions, window_ms: Int = 1000) -> Reading {
  window(window_ms, regions.map(region => (region.0[..], region.1 * mib, region.2 * mib)))
}

pub fn steady(count: Size, regions: Regions) -> List<What> {
  var events = List<What>()
  for _ in 0..count { events += [:clear, :reading(in_mib(regions))] }
  events
}

pub fn enter(scene: Str) -> List<What> { visit(scene, []) }

pub fn two_length_sweeps(count: Size, short: Regions, long: Regions) -> List<What> {
  var events = List<What>()
  for _ in 0..count {
    events += [:clear, :reading(in_mib(short, 100)), :reading(in_mib(long))]
  }

  events
}

pub type Place = menu | loading | loading2
