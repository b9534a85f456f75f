// The file that `--log` names. The front and the keeper each open it, since either may be killed.
import system
import time
import unix
import ./outcome { Refusal }

type Sink = nowhere | file(system.OpenFile)

// Every line has the front's ID, which is the one that the script knows.
pub type Logbook { sink: Sink, front_pid: Int }

// One that drops every line.
pub fn Logbook.unused() -> Logbook { Logbook { sink: :nowhere, front_pid: 0 } }

pub fn Logbook.open(given: Text?, front_pid: Int) -> Logbook {
  name = given else return Logbook.unused()
  match take FileControl.open_append(:path(system.any_path(name)), 0o666) {
    :ok(file) => Logbook { sink: :file(file), front_pid }
    :failed(cause) => fail Refusal("can't open the log {name}: {cause}")
  }
}

fn line_for(now: Moment, pid: Int, text: Str) -> Text {
  "{time.Timestamp.of(now).format_fixed(0)} {pid} {system.unquoted_line(text)}\n"
}

// Adds a line for each text. A line that can't be written is lost.
pub fn Logbook.add(edit self, texts: [Text]) {
  :file(file) = @sink else return
  now = Clock.now()

  // The system keeps one append whole, so tethers that share the file need no lock.
  _ = FileControl.append(file, texts.map(text => line_for(now, @front_pid, text)).join(""))
}
