// The names that files go by in a plan, which let different installs of a game pool.
import ./memory { Snapshot, Usage }
import ./recording { LastReading, Reading, What }

// The region for all the memory that a plan can't list. No file has this name.
pub const unlisted = ""

pub type Roots { prefixes: List<Text> }  // Each ends in a slash.
  claim every i in 0..@prefixes.size {
    every j in 0..i { @prefixes[j].size >= @prefixes[i].size }
  }

pub fn Roots.new(folders: [Text]) -> Roots {
  prefixes = folders.map(folder => folder.trim_end_chars("/") + "/")
  Roots { prefixes: prefixes.sorted_by(prefix => -prefix.size) }
}

pub fn Roots.is_empty(self) -> Bool { @prefixes.is_empty() }

pub fn Roots.name_of(self, region: Str) -> Str {
  // Only a file has a name. It's the whole path, or what follows the longest root that matches.
  claim if not memory.is_file(region) {
    result == unlisted
  } else if @is_empty() {
    result == region
  } else if @prefixes.any(prefix => region.starts_with(prefix)) {
    any prefix in @prefixes {
      region.strip_prefix(prefix) == result
        and every other in @prefixes { other.size <= prefix.size or not region.starts_with(other) }
    }
  } else {
    result == unlisted
  }

  if not memory.is_file(region) { return unlisted }
  if @is_empty() { return region }
  for prefix in @prefixes {
    if region.strip_prefix(prefix) is some(below) { return below }
  }

  unlisted
}

spec fn Roots.loaded_as(self, regions: [MapEntry<Text, Usage>], name: Text) -> Int {
  regions.sum(entry => if @name_of(entry.key) == name { entry.value.loaded } else { 0 })
}

// No memory is lost or added, and no touch of a file is hidden, whatever shares its name.
spec fn Roots.is_faithful(self, seen: Snapshot, renamed: Snapshot) -> Bool {
  renamed.total == seen.total
    and renamed.unmeasured == seen.unmeasured
    and (every name: Text {
      renamed.usage_of(name).loaded == @loaded_as(seen.regions.entry_list(), name)
    })
    and every region, usage in seen.regions {
      usage.touched <= renamed.usage_of(@name_of(region)).touched
    }
}

fn Roots.rename_regions(self, seen: Snapshot) -> Snapshot {
  claim @is_faithful(seen, result)

  var renamed = Snapshot.new()
  {
    for region, usage in seen.regions {
      invariant renamed.total.loaded + _rest.entry_list().sum(left => left.value.loaded)
        == seen.total.loaded
      invariant renamed.total.touched + _rest.entry_list().sum(left => left.value.touched)
        == seen.total.touched
      invariant every name: Text {
        renamed.usage_of(name).loaded + @loaded_as(_rest.entry_list(), name)
          == @loaded_as(seen.regions.entry_list(), name)
      }

      renamed.add(@name_of(region), usage)
    }

    renamed.add_unmeasured(seen.unmeasured)
  } catch _ {
    panic("the same amounts fitted in the original")
  }

  renamed
}

// Returns the event with each region under its name in a plan.
pub fn Roots.rename(self, what: What) -> What {
  claim match what {
    :reading(window) => result is :reading(renamed)
      and renamed.window_ms == window.window_ms
      and @is_faithful(window.memory, renamed.memory)
    :last_reading(last) =>
      result is :last_reading(renamed) and @is_faithful(last.memory, renamed.memory)
    :mark(_) | :clear | :end => result == what
  }

  match what {
    :reading(window) => {
      :reading(Reading { window_ms: window.window_ms, memory: @rename_regions(window.memory) })
    }
    :last_reading(last) => :last_reading(LastReading { memory: @rename_regions(last.memory) })
    :mark(_) | :clear | :end => what
  }
}
