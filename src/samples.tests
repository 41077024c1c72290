// Made-up input for the other tests.

// One mapping as the kernel prints it, with amounts in KiB.
pub fn mapping(
  start: Str,
  path: Str,
  resident: Int,
  referenced: Int,
  swap: Int = 0,
  flags: Str = "rd mr",
) -> Text {
  """
    {start}-{start}f rw-p 00000000 fe:00 2470                     {path}
    Size:               4096 kB
    Rss:                {resident} kB
    Pss:                   1 kB
    Referenced:         {referenced} kB
    Swap:               {swap} kB
    SwapPss:               2 kB
    THPeligible:           0
    VmFlags: {flags}

    """
}
