// Makes up recordings for `report` and `plan` to read, as in
// `play("cave").sweeps(3, regions).mark("shop").clear().end()`.
import json
import ../recording { Event, Header, LastReading, Lengths, Mark, Reading, What }
import ../samples { window }

pub const sample_recording: Str = embed "../golden/recording.jsonl"

pub const mib = 1 << 20

// Each is a name, the MiB loaded and the MiB touched.
pub type Regions = List<(Text, Int, Int)>

pub fn in_mib(regions: Regions, window_ms: Int = 1000, unmeasured: Int = 0) -> Reading {
  var reading =
    window(window_ms, regions.map(region => (region.0[..], region.1 * mib, region.2 * mib)))
  reading.memory.add_unmeasured(unmeasured * mib)
  reading
}

// With only three, generated marks often name the same one.
pub type Place = menu | loading | loading2

// A recording so far. Only windows take time, unless `at` says otherwise.
pub type Play {
  text: Text,
  windows_ms: Lengths,
  now_ms: Int = 0,
  cleared_ms: Int? = none,  // none once a mark has cut the sweep, whose reading then doesn't wait
}

pub fn play(first_scene: Str = "menu", windows_ms: Lengths = [1000]) -> Play {
  header = Header { program: "game", pid: 7, windows_ms, first_scene }
  Play { text: json.encode(header) + "\n", windows_ms }
}

pub fn Play.at(take self, now_ms: Int) -> Play { Play { ..self, now_ms } }

pub fn Play.add(take self, what: What) -> Play {
  match what {
    :clear => @cleared_ms = @now_ms
    :mark(_) => @cleared_ms = none
    :reading(reading) => if @cleared_ms is some(cleared_ms) {
      @now_ms = max(@now_ms, cleared_ms + reading.window_ms)
    }
    :last_reading(_) | :end => {}
  }

  @text += json.encode(Event { at_ms: @now_ms, what }) + "\n"
  self
}

pub fn Play.mark(take self, scene: Str) -> Play { @add(:mark(Mark { scene })) }

pub fn Play.clear(take self) -> Play { @add(:clear) }

pub fn Play.read(take self, regions: Regions, window_ms: Int = 1000) -> Play {
  @add(:reading(in_mib(regions, window_ms)))
}

pub fn Play.read_last(take self, regions: Regions) -> Play {
  @add(:last_reading(LastReading { memory: in_mib(regions).memory }))
}

// Each sweep is a clear, and a reading at each of the header's lengths. `short` is what the windows
// of under a second see, if that differs.
pub fn Play.sweeps(
  take self,
  count: Size,
  regions: Regions,
  short: Regions? = none,
  unmeasured: Int = 0,
) -> Play {
  lengths = @windows_ms.sorted()
  var played = self
  for _ in 0..count {
    played = played.clear()
    for window_ms in lengths {
      seen = if window_ms < 1000 { short else regions } else { regions }
      played = played.add(:reading(in_mib(seen, window_ms, unmeasured)))
    }
  }

  played
}

pub fn Play.end(take self) -> Text { @add(:end).text }

pub fn Play.cut_short(take self) -> Text { @text }
