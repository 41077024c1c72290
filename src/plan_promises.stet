// What a plan has to say, given a pooled scene's windows. Only claims use this.
import ./evidence { exceeds, is_least_loaded, is_short }
import ./memory { Amount }
import ./plan { File, ScenePlan }
import ./pooled_scene { PooledScene }
import ./recording { Reading }
import ./sampling { Sampling }

pub spec fn loaded_without(window: Reading, files: [File]) -> Int {
  window.memory.total.loaded - files.sum(file => window.memory.usage_of(file.name).loaded)
}

pub spec fn fits_without(windows: [Reading], files: [File], limit: Amount) -> Bool {
  every window in windows { loaded_without(window, files) <= limit }
}

pub spec fn is_most_without(amount: Amount?, windows: [Reading], files: [File]) -> Bool {
  most = amount else return windows.is_empty()
  fits_without(windows, files, most)
    and any window in windows { loaded_without(window, files) == most }
}

pub spec fn lists(files: [File], name: Text) -> Bool {
  any file in files { file.name == name }
}

// A file that was listed twice would count twice in the saving.
pub spec fn is_ranked(files: [File]) -> Bool {
  every i in 0..files.size {
    every j in 0..i {
      files[j].size >= files[i].size and files[j].name != files[i].name
    }
  }
}

// It's the largest spare files, and just as many as it takes.
pub spec fn is_right_unload(
  unload: [File],
  scene: PooledScene,
  limit: Amount,
  sampling: Sampling,
) -> Bool {
  is_ranked(unload)
    and (every file in unload {
      scene.is_spare(sampling, file.name) and is_least_loaded(scene.windows, file.name, file.size)
    })
    and (unload.is_empty() or not fits_without(scene.windows, unload[..unload.size - 1], limit))
    and every name: Text {
      if scene.is_spare(sampling, name) and not lists(unload, name) {
        fits_without(scene.windows, unload, limit) and every file in unload {
          any window in scene.windows { window.memory.usage_of(name).loaded <= file.size }
        }
      }
    }
}

pub spec fn has_right_verdict(
  scene: ScenePlan,
  windows: [Reading],
  limit: Amount,
  sampling: Sampling,
) -> Bool {
  scene.is_undersampled == is_short(windows, sampling)
    and if scene.is_undersampled {
      if exceeds(windows, limit) { scene.verdict is :too_big } else { scene.verdict is :unknown }
    } else if fits_without(windows, [], limit) {
      scene.verdict is :fits
    } else if fits_without(windows, scene.unload, limit) {
      scene.verdict is :fits_after_unloading
    } else {
      scene.verdict is :too_big
    }
}
