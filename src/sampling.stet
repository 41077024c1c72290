// How much has to be recorded before a report or a plan judges a scene.
import ./recording { Millis }

pub type MinWindows = Int where it >= 1

// It takes `min_windows` valid windows of the longest length to say what wasn't touched.
pub data Sampling { longest_ms: Millis, min_windows: MinWindows }
