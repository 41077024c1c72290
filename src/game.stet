// The running game, as the kernel shows it in /proc.
import exec
import io
import settings
import ./memory { Snapshot }
import ./smaps

// Linux's highest process id is 2^22.
pub type Pid = Int where 1 <= it <= 4_194_304

pub type Game {
  pub readonly pid: Pid,
  pub readonly program: Text,
  start_time: Int,  // tells it from a later process that gets the same id
  lock: io.Lock,
}

pub type Problem = not_running | already_recorded | not_cleared(reason: Text)

type Status { program: Text, start_time: Int, mapped_bytes: u64 }

// The program's name is in parentheses, and may itself hold spaces and parentheses.
fn parse_status(line: [u8]) -> Status? {
  (before, after) = line.cut_last(')')
  fields = (try after).words().list()  // These begin with field 3 of proc_pid_stat(5).
  Status {
    program: (try before.cut('(').1).utf8_lossy(),
    start_time: try (try fields.get(22 - 3)).to_int(),
    mapped_bytes: try (try fields.get(23 - 3)).to_u64(),
  }
}

// Returns none if there's no such process, or if it has no memory, as when it's exiting.
fn read_status(pid: Pid) -> Status? {
  line = io.read("/proc/{pid}/stat") catch e {
    if io.exists("/proc/{pid}/stat") { fail e }
    return none
  }

  status = parse_status(line) else fail smaps.Malformed { line: line.utf8_lossy() }
  if status.mapped_bytes > 0 { status } else { none }
}

// Two recorders would clear each other's flags, and each would take used memory for cold.
fn lock_process(pid: Pid) -> io.Lock {
  folder = settings.path("HOME/.cache/touched") else fail settings.invalid("HOME", "it isn't set")
  io.make_folders(folder)
  io.lock("{folder}/{pid}.lock", 0s) catch io.Error { reason: :busy, .. } {
    fail Problem.already_recorded
  }
}

pub fn Game.attach(pid: Pid) -> Game {
  status = read_status(pid) else fail Problem.not_running
  lock = lock_process(pid)
  game = Game { pid, program: status.program, start_time: status.start_time, lock }
  if not game.clear_flags() { fail Problem.not_running }
  game
}

fn Game.is_running(self) -> Bool { read_status(@pid)?.start_time == @start_time }

// Clears the recently-used flag of each of the game's pages. Returns false if the game has ended.
//
// Stet's file calls don't write in /proc, so dd does, a byte at a time. The 1 clears the flags, but
// the CPU won't set one again while it has that page in its TLB, so the busiest pages would read as
// untouched. The 4 is there because it makes the kernel flush the TLB.
pub fn Game.clear_flags(self) -> Bool {
  if not @is_running() { return false }
  path: Path = "/proc/{@pid}/clear_refs"
  start = exec.Start { input_permit: exec.any_input() }
  outcome = exec.run("dd bs=1 status=none of={exec.any_argument(path)}", start, input: "14")
  if outcome.output_if_ok() is not none { return true }
  if not @is_running() { return false }
  fail Problem.not_cleared(outcome.error.trim().utf8_lossy())
}

// Returns none if the game has ended. That's checked after the read, because the kernel cuts the
// list short, with no error, if the game exits partway through it.
pub fn Game.read_flags(self) -> Snapshot? {
  text = io.read("/proc/{@pid}/smaps") catch e {
    if @is_running() { fail e }
    return none
  }

  if @is_running() { smaps.parse(text) } else { none }
}
