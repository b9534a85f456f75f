// The file or stream that `--log` names. The front and the keeper each open it, since either may be
// killed. Whatever goes wrong with it after that, the job is still watched and cleaned up.
import exec
import net
import system
import time
import unix
import ./lifeline
import ./outcome { Refusal }
import ./progress { Plan }

// How long a full stream may take nothing, while there's a job to look after, and once there isn't.
const brief_wait = 100ms
const last_wait = 2s

type Sink = nowhere | file(system.OpenFile) | stream(net.Conn)

// Every line has the front's ID, which is the one that the script knows. `unsent` has what a stream
// had no room for.
pub type Logbook { sink: Sink, front_pid: Int, unsent: Deque<List<u8>> = Deque() }

// One that drops every line.
pub fn Logbook.unused() -> Logbook { Logbook { sink: :nowhere, front_pid: 0 } }

pub fn Logbook.open(plan: Plan, front_pid: Int) -> Logbook {
  name = plan.log else return Logbook.unused()
  path = system.any_path(name)

  // The tether would then hold a write end, so the pipe would never close.
  if lifeline.is_reached_by(plan.pipe, path) { fail refusal(name, "it's the script's pipe") }
  Logbook.open_path(path, name, front_pid)
}

pub fn Logbook.open_path(path: Path, name: Str, front_pid: Int) -> Logbook {
  match take Exec.open_stream(path, :writes) {
    :ok(conn) => return Logbook { sink: :stream(conn), front_pid }
    :failed(:closed) => fail refusal(name, "nobody is reading it")
    :failed(_) => {}  // It's neither a pipe nor a terminal, or the next call says what's wrong.
  }

  match take FileControl.open_append(:path(path), 0o666) {
    :ok(file) => Logbook { sink: :file(file), front_pid }
    :failed(cause) => fail refusal(name, "{cause}")
  }
}

fn refusal(name: Str, why: Str) -> Refusal { Refusal("can't open the log {name}: {why}") }

fn line_for(now: Moment, pid: Int, text: Str) -> Text {
  "{time.Timestamp.of(now).format_fixed(0)} {pid} {system.unquoted_line(text)}\n"
}

// Each line has a write of its own, since a shared pipe keeps only a short write whole.
fn send(conn: net.Conn, edit unsent: Deque<List<u8>>, wait: Duration) {
  while unsent.pop_front() is some(line) {
    (_, count) = net.write_counted(conn, line, idle: wait)
    if count < line.size {
      unsent.push_front(copy line[count..])
      return
    }
  }
}

// Adds a line for each text. A line that can't be written is lost.
pub fn Logbook.add(edit self, texts: [Text], wait: Duration = brief_wait) {
  if @sink is :nowhere or texts.is_empty() { return }
  now = Clock.now()
  lines = texts.map(text => line_for(now, @front_pid, text))
  match @sink {
    :nowhere => {}

    // The system keeps one append whole, so tethers that share the file need no lock.
    :file(file) => _ = FileControl.append(file, lines.join(""))
    :stream(conn) => {
      for line in take lines { @unsent.push_back(line.into_bytes()) }
      send(conn, edit @unsent, wait)
    }
  }
}

pub fn Logbook.add_start(edit self, program: Str) { @add(["started {program}"]) }

// Adds the last lines, which have no cleanup to hold up.
pub fn Logbook.finish(take self, texts: [Text]) { @add(texts, last_wait) }
