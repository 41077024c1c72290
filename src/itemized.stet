// A playtest and its findings, with the ledgers that the last row of a table needs. Ledgers grow
// with the recording, so only the text report makes these.
import ./findings { Findings, SceneFindings }
import ./history
import ./ledger { Ledger }
import ./memory { Amount }
import ./playtest { Playtest }
import ./recording { Event, Header }
import ./region_rows { Rows }
import ./sampling { MinWindows }

pub type ItemizedPlaytest { pub readonly playtest: Playtest, ledgers: Map<Text, Ledger> = Map() }
  claim every name: Text { @ledgers.has(name) == @playtest.scenes.has(name) }
  claim every name, ledger in @ledgers {
    identical(ledger.windows, @playtest.scenes.get(name)?.tally.windows else [])
  }

pub fn ItemizedPlaytest.new(header: Header) -> ItemizedPlaytest {
  claim identical(result.playtest, Playtest.new(header))

  var itemized = ItemizedPlaytest { playtest: Playtest.new(header) }
  itemized.ledgers[header.first_scene] = Ledger.new()
  itemized
}

pub fn ItemizedPlaytest.add(edit self, event: Event) {
  spec before = (old self).playtest.timeline
  claim fails == not before.allows(event)
  claim if succeeds { @playtest.timeline.follows(before, event) }

  match @playtest.add(event) {
    :entered(scene) => _ = @ledgers.get_or_insert(scene, Ledger.new())
    :valid(span, window) => @ledgers[span.scene].add(window)
    :cleared | :discarded(_, _) | :ended => {}
  }
}

pub fn ItemizedPlaytest.load(path: Path) -> ItemizedPlaytest {
  claim before ItemizedPlaytest.add(_, event) { recording.was_just_read(event) }
  claim if succeeds { result.playtest.has_whole_file() }

  var reader = recording.Reader.open(path)
  var itemized = ItemizedPlaytest.new(reader.header())
  while reader.next_event() is some(event) {
    invariant recording.Reader.next_event.calls.size == itemized.playtest.timeline.events.size

    itemized.add(event) catch damaged { fail reader.bad_line(damaged.reason) }
  }

  itemized
}

// Only `judge` can make one, so its findings and its ledgers come from the same playtest.
pub type ItemizedFindings { pub readonly found: Findings, pub readonly source: ItemizedPlaytest }

pub fn ItemizedPlaytest.judge(
  take self,
  budget: Amount,
  min_windows: MinWindows,
) -> ItemizedFindings {
  ItemizedFindings { found: findings.judge(@playtest, budget, min_windows), source: self }
}

pub fn ItemizedFindings.rows(self, scene: SceneFindings, top: Int) -> Rows {
  require top >= 1

  region_rows.split(scene, @source.ledgers[scene.name], top)
}
