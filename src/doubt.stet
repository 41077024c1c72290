// The reasons for which `report` and `plan` exit with 3.
import ./layout { safe }

// A reason not to pass, even if no scene is over the budget or too big.
pub type Doubt =
  | cut_short(file: Text?)  // A report has only one recording, and doesn't name it.
  | undersampled(scene: Text)
  | nothing_judged

pub fn Doubt.message(self) -> Text {
  match self {
    :cut_short(none) => "the recording was cut short"
    :cut_short(some(file)) => "cut short: {safe(file)}"
    :undersampled(scene) => "undersampled: {safe(scene)}"
    :nothing_judged => "no scene was judged"
  }
}

// Each scene is its name, and whether it's undersampled, which those that `excused` names may be.
pub fn about_sampling(scenes: [(Text, Bool)], excused: [Text]) -> List<Doubt> {
  claim result.is_empty()
    == ((any scene in scenes { not scene.1 })
      and every scene in scenes { not scene.1 or excused.has(scene.0) })

  var doubts = List<Doubt>()
  for (name, is_undersampled) in scenes {
    if is_undersampled and not excused.has(name) { doubts.push(:undersampled(name)) }
  }

  if scenes.all(((_, is_undersampled)) => is_undersampled) { doubts.push(:nothing_judged) }
  doubts
}
