// What every tester's windows showed of one scene. Regions have their names in a plan by now.
import ./memory { Amount, Snapshot }
import ./recording { Millis, Reading }
import ./roots
import ./tally { Sampling }

pub data FileUse {
  idle: Amount,  // the least of loaded less touched, in the valid windows that had the file
  // What each valid window had loaded, as far as the first that didn't show the file untouched.
  // Only a cold file can be unloaded, so the rest would be a waste of memory.
  while_cold: List<Amount> = [],
}

pub type PooledScene {
  pub readonly loaded: List<Amount> = [],  // the total in each valid window
  pub readonly most_touched: Amount = 0,
  pub readonly unmeasured: Amount = 0,
  pub readonly files: Map<Text, FileUse> = Map(),
  pub readonly used: Set<Text> = Set(),  // what any window saw touched, valid or discarded
  lengths: List<Millis> = [],            // the length of each valid window
}

pub fn PooledScene.new() -> PooledScene { PooledScene {} }

// `earlier` is how many valid windows came before this one.
fn extend_files(edit files: Map<Text, FileUse>, earlier: Size, seen: Snapshot) {
  for name, usage in seen.regions {
    if name == roots.unlisted { continue }
    idle = usage.loaded - usage.touched
    edit file = files.get_or_insert(name, FileUse { idle })
    file.idle = min(file.idle, idle)
    if file.while_cold.size == earlier and usage.loaded > 0 and usage.touched == 0 {
      file.while_cold.push(usage.loaded)
    }
  }
}

// This is all that a discarded window counts for.
pub fn PooledScene.note_use(edit self, seen: Snapshot) {
  for name, usage in seen.regions {
    if usage.touched > 0 { @used.add(name) }
  }
}

pub fn PooledScene.keep(edit self, window: Reading) {
  @note_use(window.memory)
  extend_files(edit @files, @loaded.size, window.memory)
  @loaded.push(window.memory.total.loaded)
  @lengths.push(window.window_ms)
  @most_touched = max(@most_touched, window.memory.total.touched)
  @unmeasured = max(@unmeasured, window.memory.unmeasured)
}

pub fn PooledScene.is_undersampled(self, sampling: Sampling) -> Bool {
  @lengths.count(length => length == sampling.longest_ms) < sampling.min_windows
}

// Returns the spare files, each with its cold size. None of it was touched, so it's all idle.
pub fn PooledScene.spare(self, sampling: Sampling) -> Map<Text, Amount> {
  var spare = Map<Text, Amount>()
  if @is_undersampled(sampling) { return spare }
  for name, file in @files {
    if file.while_cold.size == @loaded.size and not @used.has(name) { spare[name] = file.idle }
  }

  spare
}
