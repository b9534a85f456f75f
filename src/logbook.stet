// The file or stream that `--log` names. The front and the keeper each open it, since either may be
// killed. Whatever goes wrong with it after that, the job is still watched and cleaned up.
import cores
import exec
import file_details
import io
import net
import system
import tasks
import time
import unix
import ./lifeline
import ./outcome { Refusal }
import ./progress { Plan }

// How long a full stream may take nothing, while there's a job to look after, and once there isn't.
const brief_wait = 100ms
const last_wait = 2s

// A busy disk can take seconds to answer, and a dead one never does.
const disk_wait = 5s

type Sink =
  | nowhere
  | file(system.OpenFile, reader: io.File?)  // This user may only be allowed to write it.
  | stream(net.Conn)
  | standard_stream(net.ConnId)  // It's never closed, or the messages would be lost.

// Every line has the front's ID, which is the one that the script knows. `unsent` has what a stream
// had no room for.
pub type Logbook { sink: Sink, front_pid: Int, unsent: Deque<List<u8>> = Deque() }

// One that drops every line.
pub fn Logbook.unused() -> Logbook { Logbook { sink: :nowhere, front_pid: 0 } }

pub fn Logbook.open(plan: Plan, front_pid: Int) -> Logbook {
  name = plan.log else return Logbook.unused()
  path = system.any_path(name)

  // The tether would then hold a write end, so the pipe would never close.
  if lifeline.is_reached_by(plan.pipe, path) { fail refusal(name, "it's the script's pipe") }
  Logbook.open_path(path, name, front_pid)
}

pub fn Logbook.open_path(path: Path, name: Str, front_pid: Int) -> Logbook {
  match take Exec.open_stream(path, :writes) {
    :ok(conn) => return Logbook { sink: :stream(conn), front_pid }
    :failed(:closed) => fail refusal(name, "nobody is reading it")
    :failed(:invalid) => {}  // It's a file, or a device other than a terminal.
    :failed(_) => if standard_stream_at(path) is some(id) {
      return Logbook { sink: :standard_stream(id), front_pid }
    }
  }

  match take FileControl.open_append(:path(path), 0o666) {
    :ok(file) => {
      reader: io.File? = file_details.open_regular_file(path) catch _ { none }
      Logbook { sink: :file(file, reader), front_pid }
    }
    :failed(:missing) if name.starts_with("/dev/fd/") or name.starts_with("/proc/self/fd/") =>
      fail refusal(name, "it isn't open, or is too near the limit on open files")
    :failed(cause) => fail refusal(name, "{cause}")
  }
}

fn is_stream_at(path: Path, descriptor: Path) -> Bool {
  found = (file_details.metadata(path, true), file_details.metadata(descriptor, true)) catch _ {
    return false
  }

  found is (some(named), some(held)) and named.kind is not :file and named.is_same_file(held)
}

// A socket, or another user's pipe, can't be opened by name. `open_append` would take it, but a
// write would then block this process for as long as it's full.
fn standard_stream_at(path: Path) -> net.ConnId? {
  is_error = is_stream_at(path, "/proc/self/fd/2")
  if not is_error and not is_stream_at(path, "/proc/self/fd/1") { return none }
  :ok(id) = Exec.standard_stream(if is_error { :error } else { :output }) else return none
  id
}

fn refusal(name: Str, why: Str) -> Refusal { Refusal("can't open the log {name}: {why}") }

fn line_for(now: Moment, pid: Int, text: Str) -> Text {
  "{time.Timestamp.of(now).format_fixed(0)} {pid} {system.unquoted_line(text)}\n"
}

// Linux lengthens a file a page at a time, and every page size is a multiple of this.
const page_size = 4096

// A line that's cut at a page's end is another tether's write, if the rest comes within this time.
const page_wait = 500ms

// A full disk can leave part of a line, which the next mustn't be joined to.
fn ends_within_line(reader: io.File) -> Bool {
  size = reader.size()
  if size == 0 or reader.read_exact(size - 1, 1) is none | some(['\n']) { return false }
  size % page_size != 0 or (tasks.sleep(page_wait) is :woke and reader.size() == size)
}

// The system keeps one append whole, so tethers that share the file need no lock.
fn append(file: system.OpenFile, reader: io.File?, lines: Str) {
  tasks.limit_waits(disk_wait, () => cores.without_blocking(() => {
    is_torn = reader is some(opened) and (ends_within_line(opened) catch _ { false })
    _ = FileControl.append(file, if is_torn { "\n{lines}" } else { lines })
  })) catch _ {}
}

// Each line has a write of its own, since a shared pipe keeps only a short write whole.
fn send(conn: net.Conn, take lines: List<Text>, edit unsent: Deque<List<u8>>, wait: Duration) {
  for line in take lines { unsent.push_back(line.into_bytes()) }
  while unsent.pop_front() is some(line) {
    (_, count) = net.write_counted(conn, line, idle: wait)
    if count < line.size {
      unsent.push_front(copy line[count..])
      return
    }
  }
}

// Adds a line for each text. A line that can't be written is lost.
pub fn Logbook.add(edit self, texts: [Text], wait: Duration = brief_wait) {
  if @sink is :nowhere or texts.is_empty() { return }
  now = Clock.now()
  lines = texts.map(text => line_for(now, @front_pid, text))
  match @sink {
    :nowhere => {}
    :file(file, reader) => append(file, reader, lines.join(""))
    :stream(conn) => send(conn, lines, edit @unsent, wait)
    :standard_stream(id) => send(id, lines, edit @unsent, wait)
  }
}

pub fn Logbook.add_start(edit self, program: Str) { @add(["started {program}"]) }

// Adds the last lines, which have no cleanup to hold up.
pub fn Logbook.finish(take self, texts: [Text]) { @add(texts, last_wait) }
