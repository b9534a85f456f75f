// The pipe whose closing means that the script has died.
import exec
import file_details
import io
import net
import system
import unix
import ./outcome { Refusal }

pub type Descriptor = Int where 0 <= it

// The most that a pipe holds, unless root has raised the limit.
const most_buffered = 1 << 20

pub type Lifeline { reader: net.Conn, pub readonly is_standard_input: Bool }

// The entries of /proc/self/fd are links, which a path follows only if the name is a Setting.
fn setting_for(descriptor: Int) -> Setting { system.any_setting("{descriptor}") }

fn file_at(descriptor: Int) -> unix.Metadata? {
  file_details.metadata("/proc/self/fd/{setting_for(descriptor)}", true)
}

fn is_same_pipe(descriptor: Int, pipe: unix.Metadata) -> Bool {
  file_at(descriptor) is some(file) and file.is_same_file(pipe)
}

// How a descriptor was opened. One that's closed on exec can't have been inherited.
type Origin = inherited_to_read | inherited_to_write | not_inherited

const access_mode_bits = 3
const close_on_exec_bit = 1 << 19

// Reads the text of /proc/self/fdinfo/N.
fn parse_origin(fdinfo: Str) -> Origin? {
  digits = try fdinfo.lines().filter_map(line => line.strip_prefix("flags:")).first()
  flags = try digits.trim().parse_digits(8)
  if (flags & close_on_exec_bit) != 0 { return :not_inherited }
  if (flags & access_mode_bits) == 0 { :inherited_to_read } else { :inherited_to_write }
}

test parse_origin {
  "pos:\t0\nflags:\t00\n"       => :inherited_to_read
  "pos:\t0\nflags:\t0104000\n"  => :inherited_to_read
  "pos:\t0\nflags:\t01\n"       => :inherited_to_write
  "pos:\t0\nflags:\t0100002\n"  => :inherited_to_write
  "pos:\t0\nflags:\t02104000\n" => :not_inherited
  "pos:\t0\n"                   => none
}

// Ask this before `file_at`. The runtime's threads open and close descriptors at any time, and
// `file_at` can fail on one that changes under it.
fn origin_of(descriptor: Int) -> Origin {
  fdinfo = io.read_text("/proc/self/fdinfo/{descriptor}") catch io.Error { reason: :missing, .. } {
    return :not_inherited
  }

  parse_origin(fdinfo) else fail Refusal("/proc doesn't say how descriptor {descriptor} was opened")
}

fn open(descriptor: Int) -> net.Conn {
  cause = if descriptor == 0 {
    match Exec.standard_stream(:input) {
      :ok(id) => return id.into_owner()
      :failed(error) => error
    }
  } else {
    match take Exec.inherited(setting_for(descriptor)) {
      :ok(conn) => return conn
      :failed(error) => error
    }
  }

  fail Refusal("can't use descriptor {descriptor}: {cause}")
}

fn find_pipe(descriptor: Descriptor) -> unix.Metadata {
  origin = origin_of(descriptor)
  if origin is :not_inherited { fail Refusal("descriptor {descriptor} isn't open") }
  if origin is :inherited_to_read and file_at(descriptor) is some(file) and file.kind == :pipe {
    return file
  }

  fail Refusal("descriptor {descriptor} isn't the read end of a pipe")
}

// For the keeper, since the runtime passes on no descriptor that's near the limit.
pub fn check_passed_on(descriptor: Descriptor) {
  if origin_of(descriptor) is :not_inherited {
    fail Refusal("descriptor {descriptor} isn't open, or is too near the limit on open files")
  }
}

// True if opening `path` would open this pipe. If it can't be looked at, it can't be opened either.
pub fn is_reached_by(descriptor: Descriptor, path: Path) -> Bool {
  pipe = find_pipe(descriptor)
  (file_details.metadata(path, true) catch _ { none }) is some(file) and file.is_same_file(pipe)
}

// True if this descriptor was found to be something else, or was opened in order to be closed.
spec fn is_no_write_end(name: Str) -> Bool {
  name.to_int() is some(number)
    and (origin_of(number) returned :inherited_to_read | :not_inherited
      or is_same_pipe(number) returned false
      or open(number) returned _)
}

// A shell leaks the script's end of the pipe to all that it starts. If the tether or the command
// kept a copy, the pipe would stay open after the script had let go.
pub fn close_write_ends(descriptor: Descriptor) {
  claim if succeeds {
    any io.list_names(_) returned names {
      every name in names { is_no_write_end(name) }
    }
  }

  claim if succeeds { Net.close.calls.size == open.calls.size }

  // The command keeps every other descriptor.
  claim before open(number) {
    last origin_of(number) returned :inherited_to_write
      and last is_same_pipe(number, file) returned true
      and find_pipe(descriptor) returned file
  }

  pipe = find_pipe(descriptor)
  listed = io.list_names("/proc/self/fd")
  for at, name in listed {
    invariant every done in listed[..at] { is_no_write_end(done) }

    other = name.to_int() else panic("a descriptor's name is its number")
    if origin_of(other) is :inherited_to_write and is_same_pipe(other, pipe) {
      if other <= 2 {
        fail Refusal("a standard stream can't be the pipe's write end")
      }

      Net.close(open(other))  // /dev/null takes its place.
    }
  }
}

pub fn Lifeline.new(descriptor: Descriptor) -> Lifeline {
  claim if succeeds {
    last open(descriptor) returned conn and conn.id() == result.reader.id()
  }

  close_write_ends(descriptor)
  is_standard_input = is_same_pipe(0, find_pipe(descriptor))
  Lifeline { reader: open(descriptor), is_standard_input }
}

// Doesn't wait. Bytes in the pipe mean nothing, but they hide its end until they've been read.
pub fn Lifeline.is_closed(self) -> Bool {
  claim result == (last Net.read_some returned :closed | :broken)
  claim Net.read_some called
  claim before Net.read_some(conn, _, _) { conn.id() == @reader.id() }

  var discarded = List<u8>()
  while discarded.size <= most_buffered {
    :ok(count) = Net.read_some(@reader, edit discarded, most_buffered) else return true
    if count == 0 { break }
  }

  false
}

// Returns false if the task was canceled first. A pipe that can't be read counts as closed.
pub fn Lifeline.wait_for_close(self) -> Bool {
  claim before Net.read(conn, _, _) { conn.id() == @reader.id() }
  claim if result {
    last Net.read returned :closed | :malformed
  } else {
    last Net.read returned :canceled | :timed_out
  }

  var discarded = List<u8>()
  loop {
    match Net.read(@reader, edit discarded, 65_536) {
      :ok(_) => discarded.clear()
      :closed | :malformed => return true
      :canceled | :timed_out => return false
    }
  }
}
