// The front tells the keeper what to run. The keeper's command line wouldn't do for that, since
// whoever killed the job by its name would then kill the keeper too.
//
// The keeper tells the front how far it has got. Its exit status wouldn't do, since a keeper that
// was killed looks just like one that passes on the command's death.
//
// They use a Unix socket that has a name and no file. A descriptor that the keeper inherited would
// pass on to the command, or take the place of one of the script's.
import codec
import json { Json }
import net
import sockets
import time
import ./lifeline { Descriptor }
import ./outcome { Refusal, Status }
import ./scan { Scope }
import ./watched { Pid }

// This variable gives the keeper the socket's name.
pub const socket_variable: Literal = "TETHER_KEEPER_SOCKET"

// What the script asked for.
pub data Plan {
  pipe: Descriptor,
  script: Pid?,
  scope: Scope = :group,
  grace: time.Seconds,
  linger: time.Seconds,
  log: Text? = none,
  program: Text,
  arguments: List<Text>,
}

Plan is Json

claim every plan: Plan { json.try_decode<Plan>(json.encode(plan)) == plan }

pub type Stage =
  | not_started    // There's no command yet.
  | in_transition  // The command is being started or reaped, so there's no ID to rely on.
  | running(Int)   // The command has this ID, and keeps it until the next stage.
  | ended(Status)  // The run is over, and this is the status for the script.

Stage is Json

fn line_for(stage: Stage) -> Text { "{json.encode(stage)}\n" }

fn stage_in(line: [u8]) -> Stage {
  json.try_decode<Stage>(line.utf8_lossy()) else :in_transition
}

// A line is written in one piece, so it's never cut short.
fn latest_in(received: [u8]) -> Stage {
  line = received.words().last() else return :not_started
  stage_in(line)
}

fn address_of(name: Str) -> net.Host { net.any_named_socket("@tether-{name}") }

fn open_socket() -> net.Conn {
  match take Sockets.open(:local) {
    :ok(socket) => socket
    :failed(cause) => fail Refusal("can't open a Unix socket: {cause}")
  }
}

// Anyone can connect to a named socket, or take the name once it's free.
fn leads_to(conn: net.Conn, pid: Int) -> Bool {
  Sockets.peer_credentials(conn) is :known(peer) and peer.process == pid
}

// The keeper's end.
pub type Sender { conn: net.Conn, pub readonly plan: Plan }

// Waits for the front's plan, so no stage is sent unheard. Returns none if the front has died.
pub fn Sender.connect(name: Str, front_pid: Int) -> Sender? {
  // Nobody but the front can have the keeper run a command.
  claim if succeeds and result is not none {
    last Sockets.peer_credentials returned :known(peer) and peer.process == front_pid
  }

  claim if succeeds and result is some(sender) { json.try_decode<Plan> returned some(sender.plan) }

  conn = open_socket()
  if Sockets.connect(conn, address_of(name), 0) is not :connected { return none }
  if not leads_to(conn, front_pid) { return none }
  var received = List<u8>()
  while Net.read(conn, edit received, 65_536) is :ok(_) {}
  plan = try json.try_decode<Plan>(try received.utf8())  // A part of a plan doesn't decode.
  Sender { conn, plan }
}

// The socket has room for every stage, so this fails only if the front has died.
pub fn Sender.send(self, stage: Stage) { _ = Net.write_some(@conn, line_for(stage)) }

pub type Listener { socket: net.Conn, pub readonly name: Text }

// Enough for the keeper's call, and for those that the runtime opens to wait for it.
const descriptors_to_accept = 8

pub fn Listener.new() -> Listener {
  // Without a free descriptor, `Net.accept` would wait forever. So fail now if there may be none.
  _room = List.filled_by(descriptors_to_accept, _ => open_socket())

  socket = open_socket()
  name = codec.hex(Random.bytes(16))
  if Sockets.bind(socket, address_of(name), 0) is :done and Sockets.listen(socket, 128) is :done {
    return Listener { socket, name }
  }

  fail Refusal("can't listen for the keeper")
}

// Waits for the keeper's call, and sends it the plan. Returns none if the task was canceled first.
pub fn Listener.accept(self, keeper_pid: Int, plan: Plan) -> Receiver? {
  claim if result is not none {
    last Sockets.peer_credentials returned :known(peer) and peer.process == keeper_pid
  }

  claim before net.write_counted(_, sent, _) { json.spells(sent, plan) }

  loop {
    :ok(conn) = take Net.accept(@socket) else return none
    if leads_to(conn, keeper_pid) {
      // This fails only if the keeper has died, and it then reports no stage.
      _ = net.write_counted(conn, json.encode(plan), idle: forever)
      Net.shutdown(conn)
      return Receiver { conn }
    }
  }
}

// The front's end.
pub type Receiver { conn: net.Conn, received: List<u8> = [] }

// Doesn't wait.
pub fn Receiver.latest(edit self) -> Stage {
  while Net.read_some(@conn, edit @received, 4096) is :ok(count) and count > 0 {}
  latest_in(@received)
}

// True if a stage that has been read said that the command was running.
pub fn Receiver.has_named_leader(self) -> Bool {
  @received.words().any(line => stage_in(line) is :running(_))
}
