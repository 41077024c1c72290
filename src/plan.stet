// What to unload from each scene to fit in a given memory. This is what `plan` prints.
import json { Json }
import system
import ./history
import ./memory { Amount }
import ./plan_promises { fits_without, is_most_without, is_ranked, is_right_unload, lists }
import ./pool { Pool }
import ./pooled_scene { PooledScene }
import ./sampling { Sampling }

const max_streamed = 5

pub data Plan {
  program: Text,
  is_complete: Bool,  // false if any recording was cut short
  memory: Amount,
  never_used: List<File>,
  scenes: List<ScenePlan>,
}

pub data File { name: Text, size: Amount }

pub type Fit = fits | fits_after_unloading | too_big | unknown

pub data ScenePlan {
  name: Text,
  verdict: Fit,
  is_undersampled: Bool,
  loaded: Amount?,  // This and `after` are none if it had no valid window.
  after: Amount?,
  unmeasured: Amount,
  unread_windows: Size,
  unload: List<File>,
  stream: List<File>,  // The size of each is its idle memory.
}

pub Plan is Json
pub ScenePlan is Json { writes_null = true }

// A name's escapes don't sort as the bytes that they stand for.
fn largest_first(sizes: Map<Text, Amount>) -> List<File> {
  claim every file in result { sizes.get(file.name) == file.size }
  claim every name, _ in sizes { lists(result, name) }
  claim is_ranked(result)

  sizes
    .map((name, size) => (File { name, size }, system.raw_name_bytes(name)))
    .sorted_by(((file, bytes)) => (-file.size, bytes[..], file.name[..]))
    .map(((file, _)) => file)
}

// Returns the files to unload, and the most that a window would have had without them. A file can
// save more than its size in some windows, so the fullest one can change with each file.
fn unload_until_it_fits(
  scene: PooledScene,
  limit: Amount,
  sampling: Sampling,
) -> (List<File>, Amount?) {
  claim is_right_unload(result.0, scene, limit, sampling)
  claim is_most_without(result.1, scene.windows, result.0)

  var unload = List<File>(), left = copy scene.loaded
  spare = largest_first(scene.spare(sampling))
  for count, file in spare {
    invariant unload == spare[..count]
    invariant left.size == scene.windows.size and every at, window in scene.windows {
      left[at] == plan_promises.loaded_without(window, unload)
    }

    invariant count == 0 or not fits_without(scene.windows, unload[..count - 1], limit)

    if left.all(amount => amount <= limit) { break }
    for at, saved in scene.files[file.name].while_cold { left[at] -= saved }
    unload.push(file)
  }

  (unload, left.max())
}

fn to_stream(scene: PooledScene, unload: [File]) -> List<File> {
  unloaded = Set.of(unload.map(file => file.name))
  var idle = Map<Text, Amount>()
  for name, file in scene.files {
    if file.idle > 0 and not unloaded.has(name) { idle[name] = file.idle }
  }

  largest_first(idle).first_items(max_streamed)
}

fn plan_scene(
  name: Str,
  scene: PooledScene,
  unread_windows: Size,
  limit: Amount,
  sampling: Sampling,
) -> ScenePlan {
  claim result.name == name and result.unread_windows == unread_windows
  claim plan_promises.has_right_verdict(result, scene.windows, limit, sampling)
  claim is_right_unload(result.unload, scene, limit, sampling)
  claim is_most_without(result.loaded, scene.windows, [])
  claim is_most_without(result.after, scene.windows, result.unload)

  is_undersampled = scene.is_undersampled(sampling)
  (unload, after) = unload_until_it_fits(scene, limit, sampling)
  verdict: Fit = if is_undersampled {
    if scene.most_touched > limit { :too_big } else { :unknown }
  } else if after is some(most) and most > limit {
    :too_big
  } else if unload.is_empty() {
    :fits
  } else {
    :fits_after_unloading
  }

  ScenePlan {
    name,
    verdict,
    is_undersampled,
    loaded: scene.loaded.max(),
    after,
    unmeasured: scene.unmeasured,
    unread_windows,
    unload,
    stream: if verdict is :too_big and not is_undersampled { to_stream(scene, unload) } else { [] },
  }
}

fn keep_largest(edit sizes: Map<Text, Amount>, more: Map<Text, Amount>) {
  claim every name: Text { sizes.has(name) == ((old sizes).has(name) or more.has(name)) }

  for name, size in more { sizes[name] = max(sizes.get(name) else 0, size) }
}

fn never_used(pool: Pool, sampling: Sampling) -> List<File> {
  claim every name: Text {
    lists(result, name)
      == ((any _, scene in pool.scenes { scene.is_spare(sampling, name) })
        and every _, scene in pool.scenes { not scene.used.has(name) })
  }

  var sizes = Map<Text, Amount>(), used = Set<Text>()
  for _, scene in pool.scenes {
    invariant every name: Text {
      used.has(name) == any key, done in pool.scenes { not _rest.has(key) and done.used.has(name) }
    }

    invariant every name: Text {
      sizes.has(name)
        == any key, done in pool.scenes { not _rest.has(key) and done.is_spare(sampling, name) }
    }

    used.add_all(scene.used)
    keep_largest(edit sizes, scene.spare(sampling))
  }

  sizes.retain((name, _) => not used.has(name))
  largest_first(sizes)
}

pub fn make(
  pool: Pool,
  program: Str,
  is_complete: Bool,
  unread: Map<Text, Size>,  // how many unread windows each scene has, if any
  limit: Amount,
  sampling: Sampling,
) -> Plan {
  claim every name: Text {
    (any scene in result.scenes { scene.name == name }) == pool.scenes.has(name)
  }

  claim every scene in result.scenes {
    windows = history.pooled_windows_in(pool.recordings, scene.name)
    plan_promises.has_right_verdict(scene, windows, limit, sampling)
      and is_most_without(scene.loaded, windows, [])
      and is_most_without(scene.after, windows, scene.unload)
      and pool.scenes.get(scene.name) is some(pooled)
      and is_right_unload(scene.unload, pooled, limit, sampling)
  }

  claim every scene in result.scenes { scene.unread_windows == (unread.get(scene.name) else 0) }

  // Nobody is told to unload a file from a scene where a window saw it touched. `is_right_unload`
  // only says that of what the pool noted, and this says it of the events.
  claim every scene in result.scenes {
    every file in scene.unload {
      not history.was_touched_by_any(pool.recordings, scene.name, file.name)
    }
  }

  claim every file in result.never_used {
    every scene: Text {
      not history.was_touched_by_any(pool.recordings, scene, file.name)
    }
  }

  Plan {
    program,
    is_complete,
    memory: limit,
    never_used: never_used(pool, sampling),
    scenes: pool.scenes.map(
      (name, scene) => plan_scene(name, scene, unread.get(name) else 0, limit, sampling)
    ),
  }
}

pub fn Plan.is_too_big(self) -> Bool { @scenes.any(scene => scene.verdict is :too_big) }
