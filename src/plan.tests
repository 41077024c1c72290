// Compares a plan with a model that works straight from the rules, on the whole list of windows.
import random
import ./recording { Event, Header, LastReading, Mark, What }
import ./roots { Roots }
import ./samples { window }

type Ending = valid | crossed | stopped

// Each region is a path, the bytes loaded and the bytes touched.
data Sweep { scene: Text, is_long: Bool, ending: Ending, regions: List<(Text, Int, Int)> }

const names: List<Text> = ["B", "a", "b", "c", "d", "e", "f", "g"]

// Most files are loaded and untouched, or few would be spare. Sizes often tie.
fn draw_sweep(edit rng: random.Rng) -> Sweep {
  var regions: List<(Text, Int, Int)> = [
    ("[heap]", 30 + rng.below(9), rng.below(30)),
    ("/lib", 5, 0),
  ]
  for name in names {
    for (folder, percent) in [("/game", 92), ("/dlc", 10)] {
      if rng.below(100) >= percent { continue }
      loaded = 2 + rng.below(4)
      regions.push(
        ("{folder}/{name}", loaded, if rng.below(7) == 0 { 1 + rng.below(loaded) } else { 0 })
      )
    }
  }

  rng.shuffle(edit regions)
  Sweep {
    scene: ["cave", "cave", "menu", ""][rng.below(4)],
    is_long: rng.below(4) > 0,
    ending: [Ending.valid, :valid, :valid, :valid, :crossed, :stopped][rng.below(6)],
    regions,
  }
}

fn header(first_scene: Str) -> Header {
  Header { program: "game", pid: 7, windows_ms: [100, 1000], first_scene }
}

fn plan_of(sweeps: [Sweep], limit: Amount) -> Plan {
  roots = Roots.new(["/game", "/dlc"])
  var pool = Pool.new()
  var timeline = pool.begin(header(sweeps[0].scene))
  for sweep in sweeps {
    if timeline.has_ended { timeline = pool.begin(header(sweep.scene)) }
    seen =
      window(if sweep.is_long { 1000 } else { 100 }, sweep.regions.map(r => (r.0[..], r.1, r.2)))
    mark = What.mark(Mark { scene: sweep.scene })
    ending: List<What> = match sweep.ending {
      :valid => [:reading(seen)]
      :crossed => [:mark(Mark { scene: sweeps[0].scene }), :reading(seen)]
      :stopped => [:last_reading(LastReading { memory: seen.memory }), :end]
    }

    for what in [mark, :clear] + ending {
      pool.add(edit timeline, Event { at_ms: 0, what: roots.rename(what) })
    }
  }

  make(pool, "game", true, Map(), limit, Sampling { longest_ms: 1000, min_windows: 2 })
}

fn Sweep.parts(self, name: Str) -> List<(Text, Int, Int)> {
  @regions.filter(region => region.0 == "/game/{name}" or region.0 == "/dlc/{name}")
}

fn Sweep.loaded(self, name: Str) -> Int { @parts(name).sum(region => region.1) }
fn Sweep.touched(self, name: Str) -> Int { @parts(name).sum(region => region.2) }

fn valid(sweeps: [Sweep]) -> List<Sweep> { sweeps.filter(sweep => sweep.ending is :valid) }

fn is_short(sweeps: [Sweep]) -> Bool { valid(sweeps).count(sweep => sweep.is_long) < 2 }

// `names` is in byte order, and the sort is stable.
fn listed(size_of: fn(Text) -> Int?) -> List<File> {
  names
    .filter_map(name => size_of(name).map(size => File { name, size }))
    .sorted_by(file => -file.size)
}

fn spare_size(sweeps: [Sweep], name: Str) -> Int? {
  if is_short(sweeps) or sweeps.any(sweep => sweep.touched(name) > 0) { return none }
  least = valid(sweeps).map(sweep => sweep.loaded(name)).min()
  if least == 0 { none } else { least }
}

fn most_without(sweeps: [Sweep], files: [File]) -> Amount? {
  valid(sweeps)
    .map(sweep => Amount(sweep.regions.sum(r => r.1) - files.sum(file => sweep.loaded(file.name))))
    .max()
}

fn model_scene(name: Str, sweeps: [Sweep], limit: Amount) -> ScenePlan {
  loaded = most_without(sweeps, [])
  var scene = ScenePlan {
    name,
    verdict: :fits,
    is_undersampled: is_short(sweeps),
    loaded,
    after: loaded,
    unmeasured: 0,
    unread_windows: 0,
    unload: [],
    stream: [],
  }

  if scene.is_undersampled {
    is_over = valid(sweeps).any(sweep => sweep.regions.sum(region => region.2) > limit)
    scene.verdict = if is_over { :too_big } else { :unknown }
    return scene
  }

  spare = listed(file => spare_size(sweeps, file))
  for count in 0..=spare.size {
    scene.unload = spare[..count]
    scene.after = most_without(sweeps, scene.unload)
    if scene.after is some(after) and after <= limit { return scene }
    scene.verdict = :fits_after_unloading
  }

  idle = listed(file => {
    valid(sweeps).filter(s => s.loaded(file) > 0).map(s => s.loaded(file) - s.touched(file)).min()
  })

  scene.verdict = :too_big
  scene.stream = idle
    .filter(file => file.size > 0 and not spare.any(gone => gone.name == file.name))
    .first_items(5)
  scene
}

fn model(sweeps: [Sweep], limit: Amount) -> Plan {
  scenes = sweeps.group_by(sweep => sweep.scene)
  Plan {
    program: "game",
    is_complete: true,
    memory: limit,
    never_used: listed(name => {
      if sweeps.any(sweep => sweep.touched(name) > 0) { return none }
      scenes.filter_map((_, own) => spare_size(own, name)).max()
    }),
    scenes: scenes.map((name, own) => model_scene(name, own, limit)),
  }
}

test "the plan matches the model, and doesn't depend on the order of play" (seed: u64) {
  var rng = random.new(seed), sweeps = List<Sweep>()
  for _ in 0..=rng.below(14) { sweeps.push(draw_sweep(edit rng)) }
  limit = 20 + rng.below(60)
  found = plan_of(sweeps, limit)
  expect found == model(sweeps, limit)

  rng.shuffle(edit sweeps)
  reordered = plan_of(sweeps, limit)
  expect reordered.never_used == found.never_used
  expect reordered.scenes.sorted_by(scene => scene.name)
    == found.scenes.sorted_by(scene => scene.name)
}

test "a byte that isn't UTF-8 sorts as that byte" {
  sizes: Map<Text, Amount> = Map.of_pairs([("é", 1), ("\u{10fe8a}", 1), ("z", 1)])
  expect largest_first(sizes).map(file => file.name) == ["z", "\u{10fe8a}", "é"]
}
