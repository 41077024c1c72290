import ./samples { mapping }

fn kibibytes(loaded: Int, touched: Int) -> Usage {
  Usage { loaded: loaded * 1024, touched: touched * 1024 }
}

test "a file's mappings are one region, and each unnamed mapping is its own" {
  snapshot = parse(concat([
    mapping("1000", "/game/my forest.pak", 100, 8),
    mapping("2000", "", 40, 40),
    mapping("3000", "/game/my forest.pak (deleted)", 20, 4),
    mapping("4000", "", 12, 0),
    mapping("ffffffffff600000", "[heap]", 8, 4),
  ]))
  expect snapshot.regions == Map.of_pairs([
    ("/game/my forest.pak", kibibytes(120, 12)),
    ("[anon 2000]", kibibytes(40, 40)),
    ("[anon 4000]", kibibytes(12, 0)),
    ("[heap]", kibibytes(8, 4)),
  ])
  expect snapshot.total == kibibytes(180, 56) and snapshot.unmeasured == 0
}

test "swapped memory is loaded, and a bare reservation isn't" {
  snapshot = parse(mapping("1000", "[heap]", 4, 4, swap: 60) + mapping("2000", "", 0, 0))
  expect snapshot.regions == Map.of_pairs([("[heap]", kibibytes(64, 4))])
}

test "memory whose use the flags don't show is in no region, so it can't be called cold" {
  snapshot = parse(
    each(
      mapping("1000", "/anon_hugepage (deleted)", 0, 0, flags: "rd wr ht"),
      mapping("1000", "anon_inode:i915.gem", 0, 0, flags: "rd wr pf io"),
      mapping("1000", "anon_inode:dmabuf", 0, 0, flags: "rd wr pf"),
      mapping("1000", "anon_inode:dmabuf", 0, 0, flags: "rd wr io"),
      mapping("1000", "/dev/nvidiactl", 4096, 0),
    )
  )
  expect snapshot.regions.is_empty() and snapshot.unmeasured == 4096 * 1024
}

test "shared memory is measured, and the kernel's clock pages are left out" {
  snapshot = parse(concat([
    mapping("1000", "/dev/shm/pool", 8, 4),
    mapping("2000", "/dev/zero (deleted)", 8, 4),
    mapping("3000", "[vvar]", 0, 0, flags: "rd pf io"),
  ]))
  expect snapshot.total == kibibytes(16, 8) and snapshot.unmeasured == 0
}

test "a folder whose name begins like /dev doesn't hold devices" {
  expect parse(mapping("1000", "/devkit/forest.pak", 8, 4)).total == kibibytes(8, 4)
}

test "a mapping that's listed again after it has merged counts once" {
  snapshot = parse(concat([
    mapping("1000", "", 4, 4),
    mapping("2000", "", 8, 8),
    mapping("3000", "", 8, 0),
    mapping("2000", "", 16, 8),
  ]))
  expect snapshot.total == kibibytes(20, 12) and snapshot.regions.size == 2
}

// A game has eight pages, and a layout has a bit for each page that begins a mapping. The kernel
// lists the mapping that holds the first page after those it has listed, in the layout of that
// moment.
fn listing(touched_pages: u8, layouts: [u8; 8]) -> Text {
  var text = "", next = 0
  for layout in layouts {
    if next == 8 { break }
    var start = next, end = next + 1
    while start > 0 and not has_page(layout, start) { start -= 1 }
    while end < 8 and not has_page(layout, end) { end += 1 }
    touched = count_pages(touched_pages, start, end)
    text += mapping("{start}000", "/a", 4 * (end - start), 4 * touched, end: "{end}000")
    next = end
  }

  text
}

fn has_page(pages: u8, page: Int) -> Bool { (Int(pages) >> page) & 1 == 1 }

fn count_pages(pages: u8, start: Int, end: Int) -> Int {
  List.filled_by(end - start, n => start + n).count(page => has_page(pages, page))
}

test "however mappings change while they're listed, an accepted list has each page once" (
  touched_pages: u8,
  layouts: [u8; 8],
) {
  truth = kibibytes(4 * 8, 4 * count_pages(touched_pages, 0, 8))
  expect parse(listing(touched_pages, [layouts[0]; 8])).total == truth
  snapshot = parse(listing(touched_pages, layouts)) catch _ { return }
  expect snapshot.total == truth
}

test "a name that isn't UTF-8 is kept exactly" {
  text = mapping("1000", "/game/X", 4, 0).bytes.replace("X", [0xff])
  expect parse(text).regions.keys() == ["/game/\u{10feff}"]
}

test "a counter that's missing or impossible is never taken for zero" {
  good = mapping("1000", "[heap]", 8, 4)
  expect parse(
    each(
      good.replace("Referenced", "Other"),
      good.replace("Rss", "Other"),
      good.replace("4 kB", "4 MB"),
      mapping("1000", "[heap]", 8, 12),
      mapping("1000", "[heap]", 8, -4),
      "Rss: 4 kB\n",
    )
  ) fails Malformed { .. }
}

test "more memory than an address space holds is refused" {
  most = mapping("1000", "/a", 1 << 47, 0)
  expect parse(most).total.loaded == 1 << 57
  expect parse(most + mapping("2000", "/b", 4, 0)) fails memory.TooMuchMemory {}
}

test "damaged input doesn't panic" (position: u16, byte: u8) {
  var text = concat([mapping("1000", "/a", 8, 4), mapping("2000", "", 8, 4)])
  text[Int(position) % text.size] = byte
  _ = parse(text) catch _ {}
}
