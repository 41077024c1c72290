// What every tester's windows showed of one scene. Regions have their names in a plan by now.
import ./evidence { is_cold, is_least_loaded, is_short, shows_untouched }
import ./memory { Amount, Snapshot, Usage }
import ./recording { Millis, Reading }
import ./roots
import ./sampling { Sampling }

pub data FileUse {
  idle: Amount,  // the least of loaded less touched, in the valid windows that had the file
  // What each valid window had loaded, as far as the first that didn't show the file untouched.
  // Only a cold file can be unloaded, so the rest would be a waste of memory.
  while_cold: List<Amount> = [],
}

pub spec fn is_idle(windows: [Reading], name: Text, amount: Int) -> Bool {
  (every window in windows {
    if window.memory.regions.get(name) is some(usage) { amount <= usage.loaded - usage.touched }
  })
    and any window in windows {
      window.memory.regions.get(name) is some(usage) and amount == usage.loaded - usage.touched
    }
}

spec fn FileUse.follows(self, windows: [Reading], name: Text) -> Bool {
  count = @while_cold.size
  is_idle(windows, name, @idle)
    and count <= windows.size
    and (count == windows.size or not shows_untouched(windows[count], name))
    and every at in 0..count {
      shows_untouched(windows[at], name)
        and @while_cold[at] == windows[at].memory.usage_of(name).loaded
    }
}

spec fn are_files_of(files: Map<Text, FileUse>, windows: [Reading]) -> Bool {
  every name: Text {
    if files.get(name) is some(file) {
      name != roots.unlisted and file.follows(windows, name)
    } else {
      name == roots.unlisted or every window in windows { not window.memory.regions.has(name) }
    }
  }
}

pub type PooledScene {
  pub readonly loaded: List<Amount> = [],  // the total in each valid window
  pub readonly most_touched: Amount = 0,
  pub readonly unmeasured: Amount = 0,
  pub readonly files: Map<Text, FileUse> = Map(),
  pub readonly used: Set<Text> = Set(),  // what any window saw touched, valid or discarded
  lengths: List<Millis> = [],            // the length of each valid window
  pub readonly windows: ProofOnly<List<Reading>> = proof_only([]),
}
  claim @loaded == @windows.map(window => window.memory.total.loaded)
  claim @lengths == @windows.map(window => window.window_ms)
  claim every window in @windows { window.memory.total.touched <= @most_touched }
  claim @most_touched == 0
    or any window in @windows { window.memory.total.touched == @most_touched }
  claim are_files_of(@files, @windows)

pub fn PooledScene.new() -> PooledScene {
  claim result.windows.is_empty() and result.used.is_empty()

  PooledScene {}
}

spec fn FileUse.extends(self, before: FileUse?, earlier: Size, usage: Usage) -> Bool {
  idle = usage.loaded - usage.touched
  known = before else FileUse { idle }
  is_still_cold = known.while_cold.size == earlier and usage.loaded > 0 and usage.touched == 0
  @idle == min(known.idle, idle)
    and @while_cold
      == if is_still_cold { known.while_cold + [usage.loaded] } else { known.while_cold }
}

// `earlier` is how many valid windows came before this one.
fn extend_files(edit files: Map<Text, FileUse>, earlier: Size, seen: Snapshot) {
  claim every name: Text {
    if name != roots.unlisted and seen.regions.get(name) is some(usage) {
      files.get(name) is some(file) and file.extends((old files).get(name), earlier, usage)
    } else {
      files.get(name) == (old files).get(name)
    }
  }

  for name, usage in seen.regions {
    if name == roots.unlisted { continue }
    idle = usage.loaded - usage.touched
    edit file = files.get_or_insert(name, FileUse { idle })
    file.idle = min(file.idle, idle)
    if file.while_cold.size == earlier and usage.loaded > 0 and usage.touched == 0 {
      file.while_cold.push(usage.loaded)
    }
  }
}

// This is all that a discarded window counts for.
pub fn PooledScene.note_use(edit self, seen: Snapshot) {
  claim identical(@windows, old @windows)
  claim every name: Text {
    @used.has(name) == ((old @used).has(name) or seen.usage_of(name).touched > 0)
  }

  for name, usage in seen.regions {
    if usage.touched > 0 { @used.add(name) }
  }
}

pub fn PooledScene.keep(edit self, window: Reading) {
  claim identical(@windows, old @windows + [window])
  claim every name: Text {
    @used.has(name) == ((old @used).has(name) or window.memory.usage_of(name).touched > 0)
  }

  @note_use(window.memory)
  extend_files(edit @files, @loaded.size, window.memory)
  @loaded.push(window.memory.total.loaded)
  @lengths.push(window.window_ms)
  @most_touched = max(@most_touched, window.memory.total.touched)
  @unmeasured = max(@unmeasured, window.memory.unmeasured)
  @windows = proof_only(@windows + [window])
}

pub fn PooledScene.is_undersampled(self, sampling: Sampling) -> Bool {
  claim result == is_short(@windows, sampling)

  @lengths.count(length => length == sampling.longest_ms) < sampling.min_windows
}

pub spec fn PooledScene.is_spare(self, sampling: Sampling, name: Text) -> Bool {
  name != roots.unlisted and is_cold(@windows, sampling, name) and not @used.has(name)
}

// Returns the spare files, each with its cold size. None of it was touched, so it's all idle.
pub fn PooledScene.spare(self, sampling: Sampling) -> Map<Text, Amount> {
  claim every name: Text { result.has(name) == @is_spare(sampling, name) }
  claim every name, size in result { is_least_loaded(@windows, name, size) }

  var spare = Map<Text, Amount>()
  if @is_undersampled(sampling) { return spare }
  for name, file in @files {
    if file.while_cold.size == @loaded.size and not @used.has(name) { spare[name] = file.idle }
  }

  spare
}
