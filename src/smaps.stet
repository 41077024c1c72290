// Parses /proc/PID/smaps, which has a heading line for each mapping, and then a line for each of
// that mapping's counters.
import system
import ./memory { Amount, Snapshot, Usage }

pub data Malformed { line: Text }

// The list has some pages twice, and there's no telling which of them were touched.
pub data Overlapping {}

type Mapping {
  start: u64,
  end: u64,
  region: Text,
  size: Amount? = none,
  resident: Amount? = none,
  referenced: Amount? = none,
  swapped: Amount = 0,
  has_no_flags: Bool = false,
}

// An address can need all 64 bits, which is more than an Int has.
fn parse_address(digits: [u8]) -> u64? {
  if digits.size is not 1..=16 { return none }
  var address: u64 = 0
  for digit in digits { address = (address << 4) | u64(try digit.to_digit(16)) }
  address
}

// Parses a line such as "7f00-7f80 r--p 00000000 fe:00 2470    /game/forest.pak".
fn parse_heading(line: [u8]) -> Mapping? {
  (range, after_range) = line.cut(' ')
  (first, last) = range.cut('-')
  (start, end) = (try parse_address(first), try parse_address(try last))
  var rest = try after_range
  for _ in 0..4 { rest = rest.cut(' ').1 else [] }  // permissions, offset, device and inode

  // A file keeps its name if it's deleted during play.
  name = system.decode_file_name(rest.trim_start())
  path = name.trim_suffix(" (deleted)")
  Mapping { start, end, region: if path.is_empty() { "[anon {start.hex(1)}]" } else { path } }
}

fn parse_amount(value: [u8]) -> Amount? {
  kibibytes = try (try value.trim().strip_suffix(" kB")).to_int()
  Amount.of(try kibibytes.checked_mul(1024))
}

fn malformed(line: [u8]) -> Malformed { Malformed { line: line.utf8_lossy() } }

fn Mapping.read_counter(edit self, line: [u8]) {
  (name, some(value)) = line.cut(':') else fail malformed(line)
  match name {
    "Size" => @size = parse_amount(value) else fail malformed(line)
    "Rss" => @resident = parse_amount(value) else fail malformed(line)
    "Referenced" => @referenced = parse_amount(value) else fail malformed(line)
    "Swap" => @swapped = parse_amount(value) else fail malformed(line)
    // These are hugetlbfs pages and device memory, which the kernel leaves out of Referenced.
    "VmFlags" => @has_no_flags = value.words().any(flag => flag is "ht" | "io" | "pf")
    else => {}
  }
}

// A device such as a GPU uses its memory without setting the game's page flags.
fn is_device(path: Str) -> Bool {
  path.starts_with("/dev/") and not path.starts_with("/dev/shm/") and path != "/dev/zero"
}

type Kind = measured | unmeasured | kernel_clock

fn Mapping.kind(self) -> Kind {
  if @region.starts_with("[vvar") { return :kernel_clock }
  if @has_no_flags or is_device(@region) { :unmeasured } else { :measured }
}

fn Mapping.usage(self) -> Usage? {
  (resident, touched) = (try @resident, try @referenced)
  if touched > resident { return none }
  Usage { loaded: try Amount.of(resident + @swapped), touched }
}

fn parse_mappings(text: [u8]) -> List<Mapping> {
  var mappings = List<Mapping>()
  for line in text.split('\n') {
    first = line.first() else continue
    if first is 'A'..='Z' {
      edit current = mappings.last() else fail malformed(line)
      current.read_counter(line)
      continue
    }

    // The game runs while the kernel lists its mappings, so one that has just grown or merged can
    // be listed again. The later entry replaces those that it covers, or they'd count twice.
    mapping = parse_heading(line) else fail malformed(line)
    while mappings.last() is some(last) and last.start >= mapping.start { _ = mappings.pop() }
    if mappings.last() is some(last) and last.end > mapping.start { fail Overlapping {} }
    mappings.push(mapping)
  }

  mappings
}

spec fn Mapping.measured_loaded(self) -> Int {
  if @kind() is :measured { (@resident else 0) + @swapped } else { 0 }
}

spec fn Mapping.measured_touched(self) -> Int {
  if @kind() is :measured { @referenced else 0 } else { 0 }
}

spec fn has_amounts_of(snapshot: Snapshot, mappings: [Mapping], region: Text) -> Bool {
  snapshot.usage_of(region).loaded == mappings.sum(mapping => if mapping.region == region {
    mapping.measured_loaded()
  } else {
    0
  })
    and snapshot.usage_of(region).touched == mappings.sum(mapping => if mapping.region == region {
      mapping.measured_touched()
    } else {
      0
    })
}

fn add_up(mappings: [Mapping]) -> Snapshot {
  // Each measured mapping counts once, in the total and in its own region.
  claim if succeeds {
    result.total.loaded == mappings.sum(mapping => mapping.measured_loaded())
      and result.total.touched == mappings.sum(mapping => mapping.measured_touched())
  }

  claim if succeeds {
    every region: Text { has_amounts_of(result, mappings, region) }
  }

  claim if succeeds {
    result.unmeasured == mappings.sum(mapping => if mapping.kind() is :unmeasured {
      mapping.size else 0
    } else {
      0
    })
  }

  // A region only reads as untouched if the kernel said so of each of its measured mappings. The
  // sums above don't say that, since they take a missing count for 0.
  claim if succeeds {
    every mapping in mappings {
      if mapping.kind() is :measured and result.usage_of(mapping.region).touched == 0 {
        mapping.referenced == 0
      }
    }
  }

  var snapshot = Snapshot.new()
  for mapping in mappings {
    region = mapping.region
    match mapping.kind() {
      :measured => snapshot.add(region, mapping.usage() else fail Malformed { line: region })
      :unmeasured => snapshot.add_unmeasured(mapping.size else fail Malformed { line: region })
      :kernel_clock => {}
    }
  }

  snapshot
}

pub fn parse(text: [u8]) -> Snapshot { add_up(parse_mappings(text)) }
