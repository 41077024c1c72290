// The running game, as the kernel shows it in /proc.
import exec
import io
import tasks
import ./memory { Snapshot }
import ./smaps

// Linux's highest process id is 2^22.
pub type Pid = Int where 1 <= it <= 4_194_304

pub type Game {
  pub readonly pid: Pid,
  pub readonly program: Text,
  start_time: Int,  // tells it from a later process that gets the same id
  lock: io.Lock,
}

pub type Problem = not_running | already_recorded | not_cleared(reason: Text)

type Status { program: Text, start_time: Int, mapped_bytes: u64 }

// The program's name is in parentheses, and may itself hold spaces and parentheses.
fn parse_status(line: [u8]) -> Status? {
  (before, after) = line.cut_last(')')
  fields = (try after).words().list()  // These begin with field 3 of proc_pid_stat(5).
  Status {
    program: (try before.cut('(').1).utf8_lossy(),
    start_time: try (try fields.get(22 - 3)).to_int(),
    mapped_bytes: try (try fields.get(23 - 3)).to_u64(),
  }
}

// Returns none if the process or thread that the file is about has gone.
fn read_if_there(path: Path) -> List<u8>? {
  io.read(path) catch e {
    if io.exists(path) { fail e }
    return none
  }
}

fn read_status(folder: Path) -> Status? {
  line = try read_if_there("{folder}/stat")
  parse_status(line) else fail smaps.Malformed { line: line.utf8_lossy() }
}

// /proc takes any thread's id in place of its process's, and htop shows them alike.
fn process_of(thread: Pid) -> Pid? {
  text = (try read_if_there("/proc/{thread}/status")).utf8_lossy()
  parse_process(text) else fail smaps.Malformed { line: text }
}

fn parse_process(status: Str) -> Pid? {
  line = try status.lines().first_where(line => line.starts_with("Tgid:"))
  Pid.of(try line.trim_prefix("Tgid:").trim().to_int())
}

// Two recorders would clear each other's flags, and each would take used memory for cold. All users
// need the same lock, so it ignores TMPDIR, and is a folder, which anyone who can read it can lock.
fn lock_process(pid: Pid) -> io.Lock {
  folder: Path = "/tmp/touched-{pid}"
  io.make_folders(folder, durable: false)
  io.lock("{folder}/", 0s) catch io.Error { reason: :busy, .. } { fail Problem.already_recorded }
}

pub fn Game.attach(id: Pid) -> Game {
  pid = process_of(id) else fail Problem.not_running
  status = read_status("/proc/{pid}") else fail Problem.not_running
  lock = lock_process(pid)
  game = Game { pid, program: status.program, start_time: status.start_time, lock }
  if not game.clear_flags() { fail Problem.not_running }
  game
}

// The kernel shows the game's memory through each of its threads, until that one begins to exit.
type Thread { folder: Path, start_time: Int }

fn running_thread(folder: Path) -> Thread? {
  status = try read_status(folder)
  if status.mapped_bytes > 0 { Thread { folder, start_time: status.start_time } } else { none }
}

fn Thread.is_running(self) -> Bool { running_thread(@folder)?.start_time == @start_time }

fn Game.thread_ids(self) -> List<Text> {
  folder: Path = "/proc/{@pid}/task"
  io.list_names(folder) catch e {
    if io.exists(folder) { fail e }
    []
  }
}

// Returns none if the game has ended. Its first thread may end long before that.
fn Game.oldest_thread(self) -> Thread? {
  process: Path = "/proc/{@pid}"
  status = try read_status(process)
  if status.start_time != @start_time { return none }
  if status.mapped_bytes > 0 { return Thread { folder: process, start_time: @start_time } }
  threads = @thread_ids().filter_map(id => running_thread("{process}/task/{id}"))
  threads.min_by(thread => thread.start_time)
}

// How often to look for an exit, while waiting for something else.
pub const exit_check_interval = 50ms

// A thread can start another and exit while the list is gone through, so one look can miss them
// both. This is asked too often to risk that, so the list also has to stay the same.
pub fn Game.has_ended(self) -> Bool {
  if @oldest_thread() is not none { return false }
  ids = @thread_ids()
  @oldest_thread() is none and @thread_ids() == ids
}

// An error is left for the next call on the thread to report.
fn Thread.wait_for_exit(self) {
  while tasks.sleep(exit_check_interval) is :woke and (@is_running() catch _ { true }) {}
}

// Calls `use` on a thread, and returns none if the game has ended. If that thread exits meanwhile,
// the kernel may skip a clear or cut a list short with no error, so this tries another.
fn Game.through_thread<R: Owned, E>(self, use: fn(Thread) -> R fails E) -> R? {
  loop {
    thread = try @oldest_thread()
    answer = use(thread) catch e {
      if thread.is_running() { fail e }
      continue
    }

    if thread.is_running() { return answer }
  }
}

// Clears the recently-used flag of each of the game's pages. Returns false if the game has ended.
//
// Stet's file calls don't write in /proc, so dd does, a byte at a time. The 1 clears the flags, but
// the CPU won't set one again while it has that page in its TLB, so the busiest pages would read as
// untouched. The 4 is there because it makes the kernel flush the TLB.
pub fn Game.clear_flags(self) -> Bool {
  outcome = @through_thread(thread => {
    path: Path = "{thread.folder}/clear_refs"
    start = exec.Start { input_permit: exec.any_input() }
    tasks.cancel_when(
      () => exec.run("dd bs=1 status=none of={exec.any_argument(path)}", start, input: "14"),
      () => thread.wait_for_exit(),
    )
  }) else return false

  if outcome.output_if_ok() is none { fail Problem.not_cleared(outcome.error.trim().utf8_lossy()) }
  true
}

// Returns none if the game has ended.
pub fn Game.read_flags(self) -> Snapshot? {
  smaps.parse(try @through_thread(thread => io.read("{thread.folder}/smaps")))
}
