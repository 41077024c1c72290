// Lays out the findings for a terminal: the verdicts, what stayed cold, and then each scene.
import unicode
import ./findings { ColdRegion, Findings, Point, SceneFindings }
import ./history
import ./layout { indented, safe, size }
import ./itemized { ItemizedFindings }
import ./memory { Amount }
import ./recording { Millis }
import ./region_rows { Rows }

const bar_width = 24
const discarded_warning = "but touched in a discarded window"

fn length(ms: Millis?) -> Text { "{Duration.from_ms(ms else return "-")}" }

fn seconds(ms: Millis) -> Text { "{(F64(ms) / 1000.0).to_fixed(1)}s" }

fn verdict(scene: SceneFindings, budget: Amount) -> Text {
  match scene.verdict {
    :over_budget => {
      touched = scene.touched else panic("it takes a window to be over the budget")
      layout.excess("OVER", touched - budget, scene.is_undersampled)
    }
    :within_budget => "within budget"
    :unknown => "undersampled"
  }
}

fn summary(found: Findings) -> Text {
  var rows: List<List<Text>> = [["Scene", "Played", "Loaded", "Touched", "Verdict"]]
  for scene in found.scenes {
    rows.push([
      safe(scene.name),
      seconds(scene.played_ms),
      size(scene.loaded),
      size(scene.touched),
      layout.with_notes(verdict(scene, found.budget), scene.unmeasured, scene.unread_windows),
    ])
  }

  unicode.format_table(rows, [:left, :right, :right, :right])
}

// Cold regions were all loaded in the same windows, so their sizes can be added.
fn total_size(cold: [ColdRegion]) -> Text {
  "{size(cold.sum(region => region.loaded))} in {cold.size.with_noun("region", "regions")}"
}

fn cold_list(title: Str, cold: [ColdRegion], top: Int) -> Text {
  if cold.is_empty() { return "{title}: none\n" }
  rows = cold.first_items(top).map(region => {
    var row: List<Text> = [size(region.loaded), safe(region.name)]
    if region.touched_in_discarded { row.push(discarded_warning) }
    row
  })

  var text = "{title}:\n" + indented(unicode.format_table(rows, [:right]))
  if cold.size > top { text += "  and another {total_size(cold[top..])}\n" }
  text
}

fn cold_throughout(found: Findings, top: Int) -> Text {
  if found.is_undersampled {
    return "The whole recording is undersampled, so nothing is called cold.\n"
  }

  var text = cold_list("Files cold throughout", found.cold_files, top)
    + "\n"
    + cold_list("Other memory cold throughout", found.cold_other, top)
  if found.scenes.any(scene => scene.is_undersampled)
      and not (found.cold_files + found.cold_other).is_empty() {
    text += "\nThe undersampled scenes may use some of this.\n"
  }

  text
}

fn bar(touched: Amount, full: Amount) -> Text {
  if touched == 0 { return "" }
  "#".repeat((touched * bar_width).ceil_div(full))
}

// A full bar is everything that the scene had loaded.
fn curve_table(curve: [Point], loaded: Amount) -> Text {
  var rows: List<List<Text>> = [["Window", "Count", "Lasted", "Touched"]]
  for point in curve {
    var row: List<Text> = [
      length(point.window_ms),
      "{point.windows}",
      length(point.lasted_ms),
      size(point.touched),
    ]
    if point.touched is some(touched) { row.push("|{bar(touched, loaded).pad_end(bar_width)}|") }
    rows.push(row)
  }

  indented(unicode.format_table(rows, [:right, :right, :right, :right]))
}

fn cold_label(region: ColdRegion) -> Text {
  warning = if region.touched_in_discarded { ", {discarded_warning}" } else { "" }
  "{region.name} (cold{warning})"
}

fn region_row(loaded: Amount, curve: [Amount?], label: Str) -> List<Text> {
  var row: List<Text> = [size(loaded)]
  for touched in curve { row.push(size(touched)) }
  row.push(safe(label))
  row
}

fn region_table(scene: SceneFindings, shown: Rows) -> Text {
  labels = Map.of(scene.cold, region => (region.name, cold_label(region)))
  var heading: List<Text> = ["Loaded"]
  for point in scene.curve { heading.push(length(point.window_ms)) }
  var rows: List<List<Text>> = [heading + ["Region"]]
  for region in shown.own {
    rows.push(region_row(region.loaded, region.curve, labels.get(region.name) else region.name))
  }

  if shown.rest is some(rest) {
    label = rest.count.with_noun("more region", "more regions")
    rows.push(region_row(rest.loaded, rest.curve, label))
  }

  indented(unicode.format_table(rows, List.filled(heading.size, unicode.Align.right)))
}

fn scene_section(scene: SceneFindings, shown: Rows, found: Findings) -> Text {
  var text = "== {safe(scene.name)}: {verdict(scene, found.budget)} ==\n"
  text += "Played for {seconds(scene.played_ms)} in {scene.visits.with_noun("visit", "visits")}. "
  text += "Valid windows cover {seconds(scene.watched_ms)}, "
  text += "with {scene.discarded_windows} discarded.\n"
  if scene.is_undersampled {
    needed = found.sampling.min_windows.with_noun("valid window", "valid windows")
    text += "It needs {needed} of {length(found.sampling.longest_ms)} before anything is called cold.\n"
  } else {
    text += "Cold here: {total_size(scene.cold)}.\n"
  }

  loaded = scene.loaded else return text
  "{text}\n{curve_table(scene.curve, loaded)}\n{region_table(scene, shown)}"
}

// Each list of regions shows only the `top` largest.
pub fn render(itemized: ItemizedFindings, top: Int) -> Text {
  require top >= 1

  // A table's last row is made from just its own scene's valid windows.
  claim before region_rows.split(scene, amounts, own_rows) {
    timeline = itemized.source.playtest.timeline
    valid = history.valid_windows_in(timeline.header.first_scene, timeline.events, scene.name)
    itemized.found.scenes.has(scene) and identical(amounts.windows, valid) and own_rows == top
  }

  found = itemized.found
  var text = "Memory touched by {safe(found.program)}, against a budget of {size(found.budget)}\n"
  if not found.is_complete {
    text += "The recording was cut short, or is still being made.\n"
  }

  text += "\n{summary(found)}\n{cold_throughout(found, top)}"
  for scene in found.scenes {
    text += "\n{scene_section(scene, itemized.rows(scene, top), found)}"
  }

  text
}
