// Made-up input for the other tests.
import ./memory { Snapshot, Usage }
import ./recording { Millis, Reading }

// One mapping as the kernel prints it, with amounts in KiB. By default it ends before the next
// page.
pub fn mapping(
  start: Str,
  path: Str,
  resident: Int,
  referenced: Int,
  swap: Int = 0,
  flags: Str = "rd mr",
  end: Str? = none,
) -> Text {
  range = "{start}-{end else start.trim_suffix("000") + "fff"}"
  """
    {range} rw-p 00000000 fe:00 2470                     {path}
    Size:               4096 kB
    Rss:                {resident} kB
    Pss:                   1 kB
    Referenced:         {referenced} kB
    Swap:               {swap} kB
    SwapPss:               2 kB
    THPeligible:           0
    VmFlags: {flags}

    """
}

// A window whose regions are each a name, the bytes loaded and the bytes touched.
pub fn window(window_ms: Millis, regions: [(Str, Int, Int)]) -> Reading {
  var memory = Snapshot.new()
  for (region, loaded, touched) in regions { memory.add(region, Usage { loaded, touched }) }
  Reading { window_ms, memory }
}
