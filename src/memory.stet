// What one reading of the kernel's page flags says about a process, region by region.
import json { Json }

// An amount of memory in bytes. Linux's largest address space has 57 bits.
pub type Amount = Int where 0 <= it <= 1 << 57

// `loaded` is in RAM or in swap. `touched` is the part that was used since the flags were cleared.
pub data Usage { loaded: Amount = 0, touched: Amount = 0 } where touched <= loaded

pub type Snapshot {
  pub readonly total: Usage = Usage {},
  pub readonly unmeasured: Amount = 0,  // mapped memory whose use the flags don't show
  pub readonly regions: Map<Text, Usage> = Map(),
}
  claim @total.loaded == @regions.values().sum(usage => usage.loaded)
  claim @total.touched == @regions.values().sum(usage => usage.touched)

pub Snapshot is Json

pub fn Snapshot.new() -> Snapshot {
  claim result.regions.is_empty() and result.unmeasured == 0

  Snapshot {}
}

pub spec fn Snapshot.usage_of(self, region: Text) -> Usage { @regions.get(region) else Usage {} }

// The amounts add up to more than an address space can hold.
pub data TooMuchMemory {}

fn sum(first: Amount, second: Amount) -> Amount {
  Amount.of(first + second) else fail TooMuchMemory {}
}

fn Usage.plus(self, other: Usage) -> Usage {
  Usage { loaded: sum(@loaded, other.loaded), touched: sum(@touched, other.touched) }
}

// Adds one mapping to its region. A mapping that holds no memory isn't loaded, and is left out.
pub fn Snapshot.add(edit self, region: Str, usage: Usage) {
  claim fails == (old @total.loaded + usage.loaded > 1 << 57)
  claim if fails or usage.loaded == 0 { identical(self, old self) }
  claim if succeeds {
    @total.loaded == old @total.loaded + usage.loaded
      and @total.touched == old @total.touched + usage.touched
  }

  claim if succeeds {
    before = (old self).usage_of(region)
    @usage_of(region).loaded == before.loaded + usage.loaded
      and @usage_of(region).touched == before.touched + usage.touched
  }

  claim every other: Text {
    other == region or @regions.get(other) == (old @regions).get(other)
  }

  claim @unmeasured == old @unmeasured

  if usage.loaded == 0 { return }
  total = @total.plus(usage)
  combined = usage.plus(@regions.get(region) else Usage {})
  @regions[region] = combined
  @total = total
}

pub fn Snapshot.add_unmeasured(edit self, amount: Amount) {
  claim fails == (old @unmeasured + amount > 1 << 57)
  claim if succeeds { @unmeasured == old @unmeasured + amount }
  claim @total == old @total and identical(@regions, old @regions)

  @unmeasured = sum(@unmeasured, amount)
}

// The kernel gives shared memory a path too, though it isn't a file that the game ships.
pub fn is_file(region: Str) -> Bool {
  region.starts_with("/") and not ["/memfd:", "/SYSV", "/dev/"].any(top => region.starts_with(top))
}

expect is_file("/game/forest.pak")
expect not is_file(each("[heap]", "[anon 7f00]", "/memfd:pool", "/SYSV0000", "/dev/shm/pool"))
