// What valid windows show, in the spec's words, for both a report and a plan. Only claims use this.
import ./memory { Amount }
import ./recording { Reading }
import ./sampling { Sampling }

pub spec fn shows_untouched(window: Reading, region: Text) -> Bool {
  window.memory.regions.get(region) is some(usage) and usage.loaded > 0 and usage.touched == 0
}

pub spec fn is_least_loaded(windows: [Reading], region: Text, amount: Int) -> Bool {
  (every window in windows { amount <= window.memory.usage_of(region).loaded })
    and any window in windows { amount == window.memory.usage_of(region).loaded }
}

pub spec fn is_short(windows: [Reading], sampling: Sampling) -> Bool {
  windows.count(window => window.window_ms == sampling.longest_ms) < sampling.min_windows
}

pub spec fn exceeds(windows: [Reading], budget: Amount) -> Bool {
  any window in windows { window.memory.total.touched > budget }
}

pub spec fn is_cold(windows: [Reading], sampling: Sampling, name: Text) -> Bool {
  not is_short(windows, sampling) and every window in windows { shows_untouched(window, name) }
}
