// The names that files go by in a plan, which let different installs of a game pool.
import ./memory { Snapshot }
import ./recording { LastReading, Reading, What }

// The region for all the memory that a plan can't list. No file has this name.
pub const unlisted = ""

pub type Roots { prefixes: List<Text> }  // Each ends in a slash, and the longest is first.

pub fn Roots.new(folders: [Text]) -> Roots {
  prefixes = folders.map(folder => folder.trim_end_chars("/") + "/")
  Roots { prefixes: prefixes.sorted_by(prefix => -prefix.size) }
}

pub fn Roots.is_empty(self) -> Bool { @prefixes.is_empty() }

pub fn Roots.name_of(self, region: Str) -> Str {
  if not memory.is_file(region) { return unlisted }
  if @is_empty() { return region }
  for prefix in @prefixes {
    if region.strip_prefix(prefix) is some(below) { return below }
  }

  unlisted
}

fn Roots.rename_regions(self, seen: Snapshot) -> Snapshot {
  var renamed = Snapshot.new()
  {
    for region, usage in seen.regions { renamed.add(@name_of(region), usage) }
    renamed.add_unmeasured(seen.unmeasured)
  } catch _ {
    panic("the same amounts fitted in the original")
  }

  renamed
}

// Returns the event with each region under its name in a plan.
pub fn Roots.rename(self, what: What) -> What {
  match what {
    :reading(window) => {
      :reading(Reading { window_ms: window.window_ms, memory: @rename_regions(window.memory) })
    }
    :last_reading(last) => :last_reading(LastReading { memory: @rename_regions(last.memory) })
    :mark(_) | :clear | :end => what
  }
}
