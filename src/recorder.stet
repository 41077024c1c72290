// Measures a game in sweeps. A sweep clears the flags once, and reads them back as each window's
// length is reached, so its windows all begin together and each includes the shorter ones.
import cores
import tasks
import ./game { Game, exit_check_interval }
import ./marks { Marks }
import ./memory { Snapshot }
import ./recording { Event, Header, LastReading, Lengths, Mark, Millis, Reading, What, Writer }
import ./smaps

pub type Ending = stopped | game_ended

type Recorder { writer: Writer, marks: Marks, began: MonotonicTime }

fn Recorder.elapsed_ms(self) -> Millis { (Clock.monotonic() - @began).ms() }

fn Recorder.note(self, take what: What) { @writer.add(Event { at_ms: @elapsed_ms(), what }) }

// Waits up to `limit` for the tester, and returns whether the scene changed.
fn Recorder.note_marks(edit self, limit: Duration) -> Bool {
  // Each mark that it receives is written, once and in order.
  claim before Writer.add(_, event) {
    last Marks.wait returned scenes
      and event.what is :mark(mark)
      and scenes.get(Writer.add.calls.size) == mark.scene
  }

  claim if succeeds {
    Marks.wait.calls.size == 1
      and Writer.add never failed
      and last Marks.wait returned scenes
      and Writer.add.calls.size == scenes.size
      and result == not scenes.is_empty()
  }

  scenes = @marks.wait(limit)
  for scene in scenes {
    @note(:mark(Mark { scene }))
    Log.line("scene: {scene}")
  }

  not scenes.is_empty()
}

fn Recorder.should_stop(self) -> Bool { @marks.has_ended or tasks.is_canceled() }

// What ended a wait. A stop outranks a mark that came with it.
type Wake = deadline | mark | stop | game_ended

fn Recorder.wait_until(edit self, deadline: MonotonicTime) -> Wake {
  var is_marked = false
  while Clock.monotonic() < deadline and not is_marked and not @should_stop() {
    is_marked = @note_marks(deadline - Clock.monotonic())
  }

  if @should_stop() { :stop } else if is_marked { :mark } else { :deadline }
}

// Like `wait_until`, but it also looks for the game's exit.
fn Recorder.watch_until(edit self, game: Game, deadline: MonotonicTime) -> Wake {
  loop {
    next_check = min(deadline, Clock.monotonic() + exit_check_interval)
    wake = @wait_until(next_check)
    if wake is not :deadline or next_check == deadline { return wake }
    if game.has_ended() { return :game_ended }
  }
}

// A signal that's sent to several processes can end dd before it reaches the recorder.
const stop_delay = 250ms

// Returns whether a stop has come, or is just about to. A call on the game may then have failed
// because of it.
fn Recorder.is_stop_near(edit self) -> Bool {
  deadline = Clock.monotonic() + stop_delay
  while @wait_until(deadline) is :mark {}
  @should_stop()
}

type Attempt = read(Snapshot) | overlapped | game_ended

// Reading leaves the flags as they are, so a window whose list overlapped can be read again.
fn try_reading(game: Game) -> Attempt {
  memory = game.read_flags() catch smaps.Overlapping(_) { return :overlapped }
  :read(memory else return :game_ended)
}

// The next scene or the tester is waiting for a discarded window, so it isn't tried for ever.
const discarded_reading_limit = 5s
const discarded_reading_tries = 50

// Returns none if the game has ended, or its list keeps overlapping.
fn read_without_overlap(game: Game) -> Snapshot? {
  for _ in 0..discarded_reading_tries {
    match take try_reading(game) {
      :read(memory) => return memory
      :overlapped => _ = tasks.sleep(5ms)
      :game_ended => return none
    }
  }

  none
}

// Reads a window that a mark or the stop has cut. Returns none if that can't be done, for whatever
// reason.
fn read_once_more(game: Game) -> Snapshot? {
  tasks.limit_waits(discarded_reading_limit, () => {
    cores.without_blocking(() => read_without_overlap(game))  // Otherwise a read ignores the limit.
  }) catch _ {
    none
  }
}

// What became of a window. One that's unread is still open.
type WindowEnd = valid | discarded | unread | game_ended

// Waits for the window's length or a mark, and then reads the window and writes it.
fn Recorder.measure(edit self, game: Game, cleared: MonotonicTime, window_ms: Millis) -> WindowEnd {
  var is_cut = match @watch_until(game, cleared + Duration.from_ms(window_ms)) {
    :deadline => false
    :mark => true
    :stop => return :unread
    :game_ended => return :game_ended
  }

  var attempt = try_reading(game)
  while attempt is :overlapped {
    invariant if attempt is :read(seen) {
      last Game.read_flags returned some(latest) and identical(latest, seen)
    }

    is_cut = is_cut or @note_marks(marks.delay)
    if @should_stop() { return :unread }
    attempt = if is_cut {
      :read(read_once_more(game) else return :unread)
    } else {
      try_reading(game)
    }
  }

  :read(memory) = take attempt else return :game_ended

  // Reading a large game takes a while. A mark that came meanwhile has to be written first, or the
  // window would pass for valid.
  is_cut_meanwhile = @note_marks(marks.delay)
  if tasks.is_canceled() { return :unread }
  @note(:reading(Reading { window_ms, memory }))
  if is_cut or is_cut_meanwhile { :discarded } else { :valid }
}

// Only a sweep that's left open has a window for the last reading.
type SweepEnd = closed | left_open | game_ended

// A scene change ends the sweep early, so that the new scene is measured from its start.
fn Recorder.measure_each(edit self, game: Game, windows_ms: Lengths) -> SweepEnd {
  cleared = Clock.monotonic()
  for window_ms in windows_ms {
    match @measure(game, cleared, window_ms) {
      :valid => {}
      :discarded => return :closed
      :unread => return :left_open
      :game_ended => return :game_ended
    }
  }

  :closed
}

fn Recorder.sweep(edit self, game: Game, windows_ms: Lengths) -> SweepEnd {
  // A clear is written before it begins, so a mark that comes during it spoils its windows.
  claim before Game.clear_flags(_) {
    last Writer.add(_, event) returned _ and event.what is :clear
  }

  // The flags are only read after a clear has succeeded, and aren't cleared again in a window.
  claim before Game.read_flags(_) { last Game.clear_flags returned true }
  claim Game.clear_flags.calls.size <= 1
  claim before Writer.add(_, event) {
    if event.what is :clear { Game.clear_flags never called }
  }

  // A window holds the latest reading.
  claim before Writer.add(_, event) {
    if event.what is :reading(window) {
      last Game.read_flags returned some(memory) and identical(memory, window.memory)
    }
  }

  // It's only written after the marks that had come by the end of that reading.
  claim before Writer.add(_, event) {
    if event.what is :reading(_) {
      after Game.read_flags(_) returned _ { Recorder.note_marks returned _ }
    }
  }

  // A clear that fails or is interrupted leaves no window for the last reading.
  claim if succeeds and result is :left_open { last Game.clear_flags returned true }

  @note(:clear)
  is_running = game.clear_flags() catch e {
    if @is_stop_near() { return :closed }
    fail e
  }

  if not is_running { return :game_ended }
  @measure_each(game, windows_ms) catch e {
    if e is not recording.NotWritten(_) and @is_stop_near() { return :left_open }
    fail e
  }
}

fn Recorder.finish(self, game: Game, last_sweep: SweepEnd) {
  // What's read now can't become a valid window, and the recording is complete even without it.
  claim before Writer.add(_, event) { event.what is :last_reading(_) | :end }
  claim if fails { Writer.add failed _ or Writer.sync failed _ }
  claim if succeeds { last Writer.add(_, event) returned _ and event.what is :end }

  at_ms = @elapsed_ms()  // The time that this takes isn't play.
  if last_sweep is :left_open {
    if tasks.uncanceled(forever, () => read_once_more(game)) is some(seen) {
      @writer.add(Event { at_ms, what: :last_reading(LastReading { memory: seen }) })
    } else {
      Log.line("couldn't read the last window, so a touch in it gives no warning")
    }
  }

  @writer.add(Event { at_ms, what: :end })
  tasks.uncanceled(forever, () => @writer.sync())
}

spec fn disk_failed() -> Bool {
  Writer.create failed _ or Writer.add failed _ or Writer.sync failed _
}

// Records until standard input ends, the game does, or the task is canceled.
pub fn record(game: Game, path: Path, windows_ms: Lengths, first_scene: Str) -> Ending {
  // Nothing else measures the game or takes a mark, so the claims above cover a whole recording.
  claim never uses Game.clear_flags except [Recorder.sweep]
  claim never uses Game.read_flags except [Recorder.sweep, Recorder.finish]
  claim never uses Stdin except [Recorder.note_marks]

  // `sweep` only claims this of its own readings. The last reading needs a clear too, or it would
  // show touches from before its window.
  claim before Game.read_flags(_) { last Game.clear_flags returned true }

  // Only the disk or the game can keep a recording from its end, whatever becomes of the input.
  claim if succeeds { last Writer.add(_, event) returned _ and event.what is :end }
  claim if fails {
    disk_failed()
      or Game.clear_flags failed _
      or Game.read_flags failed _
      or Game.has_ended failed _
  }

  // The game can't either, if there's a stop by then.
  claim if fails { disk_failed() or last Recorder.is_stop_near returned false }

  header = Header { program: game.program, pid: game.pid, windows_ms, first_scene }
  var recorder = Recorder {
    writer: tasks.uncanceled(forever, () => Writer.create(path, header)),
    marks: Marks.new(first_scene),
    began: Clock.monotonic(),
  }

  Log.line("recording {game.program}. Enter a name at each scene change, and Ctrl-D to stop")
  loop {
    swept = recorder.sweep(game, windows_ms)
    if swept is :game_ended or recorder.should_stop() {
      recorder.finish(game, swept)
      return if swept is :game_ended { :game_ended } else { :stopped }
    }
  }
}
