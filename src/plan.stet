// What to unload from each scene to fit in a given memory. This is what `plan` prints.
import json { Json }
import system
import ./memory { Amount }
import ./pool { Pool }
import ./pooled_scene { PooledScene }
import ./tally { Sampling }

const max_streamed = 5

pub data Plan {
  program: Text,
  is_complete: Bool,  // false if any recording was cut short
  memory: Amount,
  never_used: List<File>,
  scenes: List<ScenePlan>,
}

pub data File { name: Text, size: Amount }

pub type Fit = fits | fits_after_unloading | too_big | unknown

pub data ScenePlan {
  name: Text,
  verdict: Fit,
  is_undersampled: Bool,
  loaded: Amount?,  // This and `after` are none if it had no valid window.
  after: Amount?,
  unmeasured: Amount,
  unload: List<File>,
  stream: List<File>,  // The size of each is its idle memory.
}

pub Plan is Json
pub ScenePlan is Json { writes_null = true }

// A name's escapes don't sort as the bytes that they stand for.
fn largest_first(sizes: Map<Text, Amount>) -> List<File> {
  sizes
    .map((name, size) => (File { name, size }, system.raw_name_bytes(name)))
    .sorted_by(((file, bytes)) => (-file.size, bytes[..], file.name[..]))
    .map(((file, _)) => file)
}

// Returns the files to unload, and the most that a window would have had without them. A file can
// save more than its size in some windows, so the fullest one can change with each file.
fn unload_until_it_fits(
  scene: PooledScene,
  limit: Amount,
  sampling: Sampling,
) -> (List<File>, Amount?) {
  var unload = List<File>(), left = copy scene.loaded
  for file in largest_first(scene.spare(sampling)) {
    if left.all(amount => amount <= limit) { break }
    for at, saved in scene.files[file.name].while_cold { left[at] -= saved }
    unload.push(file)
  }

  (unload, left.max())
}

fn to_stream(scene: PooledScene, unload: [File]) -> List<File> {
  unloaded = Set.of(unload.map(file => file.name))
  var idle = Map<Text, Amount>()
  for name, file in scene.files {
    if file.idle > 0 and not unloaded.has(name) { idle[name] = file.idle }
  }

  largest_first(idle).first_items(max_streamed)
}

fn plan_scene(name: Str, scene: PooledScene, limit: Amount, sampling: Sampling) -> ScenePlan {
  is_undersampled = scene.is_undersampled(sampling)
  (unload, after) = unload_until_it_fits(scene, limit, sampling)
  verdict: Fit = if is_undersampled {
    if scene.most_touched > limit { :too_big } else { :unknown }
  } else if after is some(most) and most > limit {
    :too_big
  } else if unload.is_empty() {
    :fits
  } else {
    :fits_after_unloading
  }

  ScenePlan {
    name,
    verdict,
    is_undersampled,
    loaded: scene.loaded.max(),
    after,
    unmeasured: scene.unmeasured,
    unload,
    stream: if verdict is :too_big and not is_undersampled { to_stream(scene, unload) } else { [] },
  }
}

fn never_used(pool: Pool, sampling: Sampling) -> List<File> {
  var sizes = Map<Text, Amount>(), used = Set<Text>()
  for _, scene in pool.scenes {
    used.add_all(scene.used)
    for name, size in scene.spare(sampling) { sizes[name] = max(sizes.get(name) else 0, size) }
  }

  sizes.retain((name, _) => not used.has(name))
  largest_first(sizes)
}

pub fn make(
  pool: Pool,
  program: Str,
  is_complete: Bool,
  limit: Amount,
  sampling: Sampling,
) -> Plan {
  Plan {
    program,
    is_complete,
    memory: limit,
    never_used: never_used(pool, sampling),
    scenes: pool.scenes.map((name, scene) => plan_scene(name, scene, limit, sampling)),
  }
}

pub fn Plan.is_too_big(self) -> Bool { @scenes.any(scene => scene.verdict is :too_big) }
