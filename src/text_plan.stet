// Lays out a plan for a terminal: the verdicts, the files never used, and then each scene's files.
import unicode
import ./layout { indented, safe, size }
import ./memory { Amount }
import ./plan { File, Plan, ScenePlan }

fn verdict(scene: ScenePlan, limit: Amount) -> Text {
  match scene.verdict {
    :fits => "fits"
    :fits_after_unloading => "fits after unloading"
    :too_big => {
      after = scene.after else panic("it takes a window to be too big")
      layout.excess("TOO BIG", after - limit, scene.is_undersampled)
    }
    :unknown => "undersampled"
  }
}

fn summary(planned: Plan) -> Text {
  var rows: List<List<Text>> = [["Scene", "Loaded", "After", "Verdict"]]
  for scene in planned.scenes {
    outcome =
      layout.with_notes(verdict(scene, planned.memory), scene.unmeasured, scene.unread_windows)
    rows.push([safe(scene.name), size(scene.loaded), size(scene.after), outcome])
  }

  unicode.format_table(rows, [:left, :right, :right])
}

fn never_used(files: [File]) -> Text {
  if files.is_empty() { return "Files never seen in use: none\n" }
  var rows = List<List<Text>>()
  for file in files { rows.push([size(file.size), safe(file.name)]) }
  "Files never seen in use:\n" + indented(unicode.format_table(rows, [:right]))
}

fn scene_section(scene: ScenePlan) -> Text {
  var rows = List<List<Text>>()
  for file in scene.unload { rows.push(["unload", size(file.size), safe(file.name)]) }
  for file in scene.stream { rows.push(["stream", size(file.size), safe(file.name)]) }
  if rows.is_empty() { return "" }
  "\n== {safe(scene.name)} ==\n" + indented(unicode.format_table(rows, [:left, :right]))
}

pub fn render(planned: Plan) -> Text {
  var text = "Plan for {safe(planned.program)}, to fit in {size(planned.memory)}\n"
  if not planned.is_complete {
    text += "A recording was cut short, or is still being made.\n"
  }

  text += "\n{summary(planned)}\n{never_used(planned.never_used)}"
  for scene in planned.scenes { text += scene_section(scene) }
  text
}
