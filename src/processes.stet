// Reads the process table from /proc.
import io
import system
import unix

// What /proc/PID/stat says about one process.
pub data Entry {
  pid: Int,
  name: Text,
  state: u8,
  parent: Int,
  group: Int,
  session: Int,
  threads: Int,
  start_time: Int,  // This tells it from a later process that has the same ID.
}

// A line in /proc that isn't laid out as proc(5) says.
pub data Malformed { pid: Int }

// A process whose main thread has exited shows as a zombie, though its other threads still run. A
// state that we don't know counts as living.
pub fn Entry.is_living(self) -> Bool {
  claim if @state is 'R' | 'S' | 'D' | 'T' | 't' { result }
  claim if @threads > 1 { result }
  claim if @state == 'Z' and @threads == 1 { not result }

  @state is not 'Z' | 'X' or @threads > 1
}

spec fn number_in(word: [u8]) -> Int? {
  number = try parsed_int(word)
  if Int.min_value() <= number <= Int.max_value() { number } else { none }
}

// proc(5) counts the fields from 1, and `later` begins at the third.
spec fn reads_as(entry: Entry?, pid: [u8], later: [[u8]]) -> Bool {
  if later.size < 22 - 2 { return entry is none }
  (state, parent, group, session) = (later[3 - 3], later[4 - 3], later[5 - 3], later[6 - 3])
  (threads, start_time) = (later[20 - 3], later[22 - 3])
  read = entry
    else return state.size != 1
      or number_in(pid) is none
      or number_in(parent) is none
      or number_in(group) is none
      or number_in(session) is none
      or number_in(threads) is none
      or number_in(start_time) is none
  state == [read.state]
    and number_in(pid) == read.pid
    and number_in(parent) == read.parent
    and number_in(group) == read.group
    and number_in(session) == read.session
    and number_in(threads) == read.threads
    and number_in(start_time) == read.start_time
}

// The name comes after the first " (", and before the last ")".
spec fn is_name_between(line: [u8], open: Int, close: Int) -> Bool {
  appears_at(line, " (", open)
    and (every at in 0..open { not appears_at(line, " (", at) })
    and line.get(close) == ')'
    and every at in close + 1..line.size { line.get(at) != ')' }
}

// A process chooses its own name, which may hold spaces, parentheses, line breaks or any other
// bytes. So the name ends at the last parenthesis.
pub fn parse_stat(line: [u8]) -> Entry? {
  // Whatever the name is, each field is read from its own place.
  claim every open in 0..line.size {
    every close in open + 2..line.size {
      if is_name_between(line, open, close) {
        reads_as(result, line[..open], line[close + 1..].word_list())
      }
    }
  }

  claim if result is not none { line.contains(" (") and line.has(')') }

  (pid, some(after_pid)) = line.cut_bytes(" (") else return none
  (name, some(after_name)) = after_pid.cut_last(')') else return none
  fields = after_name.words().list()
  [[state], parent, group, session, ..] = fields else return none
  threads = try fields.get(17)
  start_time = try fields.get(19)
  Entry {
    pid: try pid.to_int(),
    name: name.utf8_lossy(),
    state,
    parent: try parent.to_int(),
    group: try group.to_int(),
    session: try session.to_int(),
    threads: try threads.to_int(),
    start_time: try start_time.to_int(),
  }
}

// Returns none if the process is gone, or if /proc hides it from this user.
pub fn read_entry(pid: Int) -> Entry? {
  // A line that was read is never taken for a process that's gone.
  claim every io.read(_, _) returned line {
    if succeeds {
      parse_stat(line) is some(entry) and (result == entry or entry.group < 0)
    }
  }

  claim if succeeds and result is none { io.read failed _ }
  claim io.read called

  // Every process is in a group, so a line that gives none is no evidence about a process.
  claim if succeeds and result is some(entry) { entry.group >= 0 }

  loop {
    line = io.read("/proc/{pid}/stat") catch e {
      // A process that's reaped in the middle of the read gives another error than `missing`.
      if e.reason is :missing | :denied or not io.exists("/proc/{pid}") { return none }
      fail e
    }

    // The group is -1 if the first thread was released during the read. The process may have been
    // reaped, or another thread may have taken that one's place by `exec`. The next read tells.
    entry = parse_stat(line) else fail Malformed { pid }
    if entry.group >= 0 { return entry }
  }
}

// False if the process is dead, is hidden from this user, or can't be read just now.
pub fn shows_alive(pid: Int) -> Bool {
  claim result == (last read_entry(pid) returned some(entry) and entry.is_living())
  claim read_entry(pid) called

  (read_entry(pid) catch _ { none }) is some(entry) and entry.is_living()
}

// A zombie keeps its session. False if the process is hidden, or can't be read just now.
pub fn shows_in_session(pid: Int, session: Int) -> Bool {
  claim result == (last read_entry(pid) returned some(entry) and entry.session == session)
  claim read_entry(pid) called

  (read_entry(pid) catch _ { none })?.session == session
}

spec fn is_looked_at(name: Str, known: Set<Int>) -> Bool {
  if name.to_int() is some(pid) { known.has(pid) or read_entry(pid) returned _ } else { true }
}

// Returns every process that this user can see, apart from those `known`. They're read one by one,
// so it's no snapshot.
pub fn read_all(known: Set<Int> = Set()) -> List<Entry> {
  // Each process in the listing is read, and each one that's read is kept.
  claim if succeeds {
    any io.list_names(_) returned names {
      every name in names { is_looked_at(name, known) }
    }
  }

  claim every read_entry(_) returned found {
    if succeeds and found is some(entry) { result.has(entry) }
  }

  var entries = List<Entry>()
  listed = io.list_names("/proc")
  for at, name in listed {
    invariant every done in listed[..at] { is_looked_at(done, known) }

    pid = name.to_int() else continue
    if not known.has(pid) and read_entry(pid) is some(entry) { entries.push(entry) }
  }

  entries
}

// False if /proc isn't mounted, or belongs to another PID namespace.
pub fn shows_this_process() -> Bool {
  line = io.read("/proc/self/stat") catch _ { return false }
  parse_stat(line)?.pid == Process.pid()
}

// The signals that this process ignores.
pub fn ignored_signals() -> List<unix.SignalKind> {
  status = io.read("/proc/self/status").utf8_lossy()
  digits = status.lines().filter_map(line => line.strip_prefix("SigIgn:")).first()
  mask = digits?.trim().parse_digits_u64(16) else fail Malformed { pid: Process.pid() }
  unix.SignalKind.all.filter(kind => ((mask >> (kind.number - 1)) & 1) == 1)
}
