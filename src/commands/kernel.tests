// Plays the kernel, by writing to the simulated machine's /proc. The game is process 7.
import exec { Script }
import server/scenarios { read_file, remove_file, write_file }
import ../main { with_machine }
import ../samples { mapping }

with scenarios

pub type GameEnd = gone | exiting | replaced

fn stat_line(id: Int, start_time: Int, mapped_bytes: Int) -> Text {
  "{id} (my (game) 2) S {"0 ".repeat(18)}{start_time} {mapped_bytes} 1 0\n"
}

fn set_status(start_time: Int = 500, mapped_bytes: Int = 4096) {
  write_file("/proc/7/stat", stat_line(7, start_time, mapped_bytes))
  write_file("/proc/7/status", "Name:\tTgid: 1\nTgid:\t7\nPid:\t7\n")
}

// The game has a heap of 4 MiB, and a movie of 2 MiB.
pub fn set_touched(heap_kib: Int, movie_kib: Int = 0) {
  write_file(
    "/proc/7/smaps",
    mapping("1000", "[heap]", 4096, heap_kib) + mapping("2000", "/movie", 2048, movie_kib),
  )
}

pub fn with_game(scene: fn()) {
  with_machine(() => {
    Exec.register("dd", Script { steps: [:read_to_end] })
    set_status()
    set_touched(1024)
    scene()
  })
}

pub fn set_clear_time(time: Duration, exit_code: Int = 0) {
  Exec.register("dd", Script { code: exit_code, steps: [:read_to_end, :sleep(time)] })
}

pub fn end_game(how: GameEnd) {
  match how {
    :gone => for name in ["stat", "status", "smaps"] { remove_file("/proc/7/{name}") }
    :exiting => set_status(mapped_bytes: 0)
    :replaced => set_status(start_time: 900)
  }
}

pub fn start_thread(id: Int) {
  for folder in ["/proc/{id}", "/proc/7/task/{id}"] {
    write_file("{folder}/stat", stat_line(id, 500 + id, 4096))
    write_file("{folder}/status", "Tgid:\t7\nPid:\t{id}\n")
    write_file("{folder}/smaps", read_file("/proc/7/smaps") else panic("the game has memory"))
  }
}

// The first thread stays as a zombie with no memory, and the others vanish.
pub fn end_thread(id: Int) {
  if id == 7 {
    set_status(mapped_bytes: 0)
    write_file("/proc/7/smaps", "")
    return
  }

  for name in ["stat", "status", "smaps"] {
    remove_file("/proc/{id}/{name}")
    remove_file("/proc/7/task/{id}/{name}")
  }
}

// All that can go wrong with a clear or a reading.
pub type Trouble =
  | slow_clear
  | failed_clear
  | stalled_read
  | overlap
  | unreadable
  | malformed
  | ended(GameEnd)

// The game has 4 MiB. It changed the protection of the middle two while the kernel listed them.
fn set_overlapping() {
  write_file(
    "/proc/7/smaps",
    mapping("100000", "", 3072, 3072, end: "400000")
      + mapping("200000", "", 3072, 3072, end: "500000"),
  )
}

// The test fails if a stall holds up no read, unless it's `optional`.
pub fn cause(trouble: Trouble, optional: Bool = false) {
  match trouble {
    :slow_clear => set_clear_time(100ms)
    :failed_clear => set_clear_time(1s, exit_code: 1)
    :stalled_read => scenarios.set_disk_fault(:stalled("/proc/7/smaps"), optional: optional)
    :overlap => set_overlapping()
    :unreadable => remove_file("/proc/7/smaps")
    :malformed => set_touched(4097)
    :ended(how) => end_game(how)
  }
}

// This doesn't bring back a game that has ended.
pub fn end_troubles() {
  scenarios.set_disk_fault(:ok)
  set_touched(1024)
  set_clear_time(0ms)
}

// A trouble that only delays the recorder, so long as it ends.
pub type Delay = Trouble where it is :slow_clear | :stalled_read | :overlap
