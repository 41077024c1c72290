test "a plan lines up its columns, and escapes every name" {
  file = File { name: "a\u{10fe8a}", size: 2048 }
  scene = ScenePlan {
    name: "ca\nve",
    verdict: :too_big,
    is_undersampled: false,
    loaded: 40_960,
    after: 38_912,
    unmeasured: 3072,
    unread_windows: 0,
    unload: [file],
    stream: [File { name: "b\r\t", size: 10_240 }],
  }

  short = ScenePlan {
    ..scene,
    name: "boss",
    is_undersampled: true,
    after: 40_960,
    unmeasured: 0,
    unload: [],
    stream: [],
  }

  planned = Plan {
    program: "g\u{1b}",
    is_complete: true,
    memory: 1024,
    never_used: [file],
    scenes: [scene, short],
  }

  expect render(planned).lines() == [
    `Plan for g\x1b, to fit in 1.0 KiB`,
    "",
    "Scene       Loaded     After  Verdict",
    `ca\x0ave  40.0 KiB  38.0 KiB  TOO BIG by 37.0 KiB (leaves out 3.0 KiB unmeasured)`,
    "boss      40.0 KiB  40.0 KiB  TOO BIG by 39.0 KiB, undersampled",
    "",
    "Files never seen in use:",
    `  2.0 KiB  a\x{8a}`,
    "",
    `== ca\x0ave ==`,
    `  unload   2.0 KiB  a\x{8a}`,
    `  stream  10.0 KiB  b\x0d` + "\u{fffd}",
  ]
}
