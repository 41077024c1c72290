// Measures a game in sweeps. A sweep clears the flags once, and reads them back as each window's
// length is reached, so its windows all begin together and each includes the shorter ones.
import cores
import tasks
import ./game { Game, exit_check_interval }
import ./marks { Marks }
import ./memory { Snapshot }
import ./recording { Event, Header, LastReading, Lengths, Mark, Millis, Reading, What, Writer }
import ./smaps

pub type Ending = stopped | game_ended

type Recorder { writer: Writer, marks: Marks, began: MonotonicTime, has_open_window: Bool = false }

fn Recorder.elapsed_ms(self) -> Millis { (Clock.monotonic() - @began).ms() }

fn Recorder.note(self, take what: What) { @writer.add(Event { at_ms: @elapsed_ms(), what }) }

// Waits up to `limit` for the tester, and returns whether the scene changed.
fn Recorder.note_marks(edit self, limit: Duration) -> Bool {
  // Each mark that it receives is written, once and in order.
  claim before Writer.add(_, event) {
    last Marks.wait returned scenes
      and event.what is :mark(mark)
      and scenes.get(Writer.add.calls.size) == mark.scene
  }

  claim if succeeds {
    Marks.wait.calls.size == 1
      and Writer.add never failed
      and last Marks.wait returned scenes
      and Writer.add.calls.size == scenes.size
      and result == not scenes.is_empty()
  }

  scenes = @marks.wait(limit)
  for scene in scenes {
    @note(:mark(Mark { scene }))
    Log.line("scene: {scene}")
  }

  not scenes.is_empty()
}

fn Recorder.should_stop(self) -> Bool { @marks.has_ended or tasks.is_canceled() }

// Returns whether the scene changed before the deadline.
fn Recorder.wait_until(edit self, deadline: MonotonicTime) -> Bool {
  while Clock.monotonic() < deadline and not @should_stop() {
    if @note_marks(deadline - Clock.monotonic()) { return true }
  }

  false
}

// Like `wait_until`, but returns none as soon as the game has ended.
fn Recorder.play_until(edit self, game: Game, deadline: MonotonicTime) -> Bool? {
  loop {
    next_check = min(deadline, Clock.monotonic() + exit_check_interval)
    if @wait_until(next_check) { return true }
    if next_check == deadline or @should_stop() { return false }
    if game.has_ended() { return none }
  }
}

// A signal that's sent to several processes can end dd before it reaches the recorder.
const stop_delay = 250ms

// Returns whether a stop has come, or is just about to.
fn Recorder.wait_for_stop(edit self) -> Bool {
  deadline = Clock.monotonic() + stop_delay
  while @wait_until(deadline) {}
  @should_stop()
}

// The next scene or the tester is waiting for a discarded window, so it isn't tried for ever.
const discarded_reading_limit = 5s
const discarded_reading_tries = 50

// Returns none if the game has ended, or its list keeps overlapping.
fn read_without_overlap(game: Game) -> Snapshot? {
  for _ in 0..discarded_reading_tries {
    return game.read_flags() catch smaps.Overlapping(_) {
      _ = tasks.sleep(5ms)
      continue
    }
  }

  none
}

// Reads a window that a mark or the stop has cut. Returns none if that can't be done, for whatever
// reason.
fn read_once_more(game: Game) -> Snapshot? {
  tasks.limit_waits(discarded_reading_limit, () => {
    cores.without_blocking(() => read_without_overlap(game))  // Otherwise a read ignores the limit.
  }) catch _ {
    none
  }
}

// Returns why the recording is over, if it is. A scene change ends the sweep early, so that the new
// scene is measured from its start.
fn Recorder.sweep(edit self, game: Game, windows_ms: Lengths) -> Ending? {
  // A clear is written before it begins, so a mark that comes during it spoils its windows.
  claim before Game.clear_flags(_) {
    last Writer.add(_, event) returned _ and event.what is :clear
  }

  // The flags are only read after a clear has succeeded, and aren't cleared again in a window.
  claim before Game.read_flags(_) { last Game.clear_flags returned true }
  claim Game.clear_flags.calls.size <= 1
  claim before Writer.add(_, event) {
    if event.what is :clear { Game.clear_flags never called }
  }

  // A window holds the latest reading.
  claim before Writer.add(_, event) {
    if event.what is :reading(window) {
      last Game.read_flags returned some(memory) and identical(memory, window.memory)
    }
  }

  // It's only written after the marks that had come by the end of that reading.
  claim before Writer.add(_, event) {
    if event.what is :reading(_) {
      after Game.read_flags(_) returned _ { Recorder.note_marks returned _ }
    }
  }

  // A clear that fails or is interrupted leaves no window for the last reading.
  claim if @has_open_window { last Game.clear_flags returned true }

  @has_open_window = false
  @note(:clear)
  if not game.clear_flags() { return :game_ended }
  @has_open_window = true
  cleared = Clock.monotonic()
  var windows_read = 0
  while @has_open_window {
    window_ms = windows_ms[windows_read]
    var changed_before =
      @play_until(game, cleared + Duration.from_ms(window_ms)) else return :game_ended
    if @should_stop() { return :stopped }
    memory = game.read_flags() catch smaps.Overlapping(_) {
      // Reading leaves the flags as they are, so the same window can be read again.
      changed_before = changed_before or @note_marks(marks.delay)
      if not changed_before or @should_stop() { continue }
      some(read_once_more(game) else break)
    } else return :game_ended

    // Reading a large game takes a while. A mark that came meanwhile has to be written first, or
    // the window would pass for valid.
    changed_during = @note_marks(marks.delay)
    if tasks.is_canceled() { return :stopped }
    @note(:reading(Reading { window_ms, memory }))
    windows_read += 1
    @has_open_window = windows_read < windows_ms.size and not (changed_before or changed_during)
  }

  if @should_stop() { :stopped } else { none }
}

fn Recorder.finish(self, game: Game, ending: Ending) {
  // What's read now can't become a valid window, and the recording is complete even without it.
  claim before Writer.add(_, event) { event.what is :last_reading(_) | :end }
  claim if fails { Writer.add failed _ or Writer.sync failed _ }
  claim if succeeds { last Writer.add(_, event) returned _ and event.what is :end }

  at_ms = @elapsed_ms()  // The time that this takes isn't play.
  if ending is :stopped and @has_open_window {
    if tasks.uncanceled(forever, () => read_once_more(game)) is some(seen) {
      @writer.add(Event { at_ms, what: :last_reading(LastReading { memory: seen }) })
    } else {
      Log.line("couldn't read the last window, so a touch in it gives no warning")
    }
  }

  @writer.add(Event { at_ms, what: :end })
  tasks.uncanceled(forever, () => @writer.sync())
}

spec fn disk_failed() -> Bool {
  Writer.create failed _ or Writer.add failed _ or Writer.sync failed _
}

// Records until standard input ends, the game does, or the task is canceled.
pub fn record(game: Game, path: Path, windows_ms: Lengths, first_scene: Str) -> Ending {
  // Nothing else measures the game or takes a mark, so the claims above cover a whole recording.
  claim never uses Game.clear_flags except [Recorder.sweep]
  claim never uses Game.read_flags except [Recorder.sweep, Recorder.finish]
  claim never uses Stdin except [Recorder.note_marks]

  // The last reading needs a clear too, or it would show touches from before its window.
  claim before Game.read_flags(_) { last Game.clear_flags returned true }

  // Only the disk or the game can keep a recording from its end, whatever becomes of the input.
  claim if succeeds { last Writer.add(_, event) returned _ and event.what is :end }
  claim if fails {
    disk_failed()
      or Game.clear_flags failed _
      or Game.read_flags failed _
      or Game.has_ended failed _
  }

  // The game can't either, if there's a stop by then.
  claim if fails { disk_failed() or last Recorder.wait_for_stop returned false }

  header = Header { program: game.program, pid: game.pid, windows_ms, first_scene }
  var recorder = Recorder {
    writer: tasks.uncanceled(forever, () => Writer.create(path, header)),
    marks: Marks.new(first_scene),
    began: Clock.monotonic(),
  }

  Log.line("recording {game.program}. Enter a name at each scene change, and Ctrl-D to stop")
  loop {
    ending = recorder.sweep(game, windows_ms) catch e {
      if e is recording.NotWritten(_) or not recorder.wait_for_stop() { fail e }
      some(Ending.stopped)
    } else continue

    recorder.finish(game, ending)
    return ending
  }
}
