import ./samples { window }

fn name_below(folders: [Text], region: Str) -> Text { Roots.new(folders).name_of(region) }

test name_below {
  [], "/game/data/a.pak"                         => "/game/data/a.pak"
  [], "[heap]"                                   => unlisted
  ["/game"], "/game/data/a.pak"                  => "data/a.pak"
  ["/game/"], "/game/data/a.pak"                 => "data/a.pak"
  ["/"], "/game/data/a.pak"                      => "game/data/a.pak"
  ["/game/data", "/game"], "/game/data/a.pak"    => "a.pak"
  ["/game///////", "/game/data"], "/game/data/a" => "a"
  ["/game", "/game/data"], "/game/data2/a.pak"   => "data2/a.pak"
  ["/game", "/game/a.pak"], "/game/a.pak"        => "a.pak"
  ["/game"], "/game2/a.pak"                      => unlisted
  ["/game"], "/game"                             => unlisted
  ["game"], "/game/a.pak"                        => unlisted
  ["/dev/shm"], "/dev/shm/pool"                  => unlisted
}

test "files that get the same name count as one, and other memory stays apart from them" {
  var seen = window(100, [
    ("[heap]", 60, 10),
    ("/game/a.pak", 30, 0),
    ("/usr/lib/libm.so", 5, 2),
    ("/dlc/a.pak", 4, 1),
    ("/game/[heap]", 7, 0),
  ])
  var expected = window(100, [(unlisted, 65, 12), ("a.pak", 34, 1), ("[heap]", 7, 0)])
  seen.memory.add_unmeasured(9)
  expected.memory.add_unmeasured(9)
  roots = Roots.new(["/game", "/dlc"])
  expect roots.rename(:reading(seen)) == :reading(expected)
  expect roots.rename(:last_reading(LastReading { memory: seen.memory }))
    == :last_reading(LastReading { memory: expected.memory })
}
