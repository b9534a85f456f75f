import system { FakeDisk }
import ./helpers { process }

fn stat_line(name: [u8], state: Str = "S", threads: Int = 3) -> List<u8> {
  concat(["41 (", name, ") {state} 7 40 39 0 -1 4194304 1 0 0 0 5 6 0 0 20 0 {threads} 0 99 8\n"])
}

fn is_living(state: Str, threads: Int) -> Bool? {
  parse_stat(stat_line("job", state, threads))?.is_living()
}

test is_living {
  "R", 1 => true
  "T", 1 => true
  "t", 1 => true
  "D", 1 => true
  "?", 1 => true
  "Z", 2 => true
  "Z", 1 => false
  "X", 0 => false
}

test "no name changes how the other fields are read" (name: List<u8>) {
  expected = process(41, 'S', parent: 7, group: 40, session: 39, name: name.utf8_lossy())
  expect parse_stat(stat_line(name)) == Entry { ..expected, threads: 3, start_time: 99 }
}

test "a name can't pose as a zombie in another group" {
  entry = parse_stat(stat_line("a) Z 1 2 (\n")) else panic("it parses")
  expect entry.is_living() and entry.group == 40
}

test "a line that's cut short isn't read" {
  expect parse_stat(each("", "41", "41 (a", "41 (a) ", "41 (a) S 7 40 39")) is none
}

fn proc_with(line: [u8]) -> FakeDisk {
  var disk = FakeDisk.new()
  disk.files["/proc/41/stat"] = line
  disk.files["/proc/42/cmdline"] = []  // This one ended after it was listed.
  disk.files["/proc/uptime"] = []
  disk
}

test "the table leaves out what isn't a process, or has gone"
    with Fs, Disk, FileInfo, FileControl = proc_with(stat_line("job")) {
  expect read_all().map(entry => entry.pid) == [41]
}

test "a line that can't be understood isn't taken for a dead process"
    with Fs, Disk, FileInfo, FileControl = proc_with("41 (job) S") {
  expect read_all() fails Malformed { pid: 41 }
}

test "a read that fails isn't taken for a dead process"
    with Fs, Disk, FileInfo, FileControl = proc_with(stat_line("job")) {
  Fs.read.answer_next(:failed(each(:too_many, :other)))
  expect read_all() fails io.Error { .. }
}

// What Linux gives for a thread that's released in the middle of the read.
fn released_line(state: Str) -> List<u8> {
  concat(["41 (job) {state} 0 -1 -1 0 -1 4228108 205157 0 2 0 117 181 0 0 20 0 0 0 99 0\n"])
}

test "a worker whose first thread is replaced during the read isn't taken for dead"
    with Fs, Disk, FileInfo, FileControl = proc_with(stat_line("job")) {
  Fs.read.answer_next(:ok(released_line("Z")))
  expect read_entry(41) == parse_stat(stat_line("job"))
}

test "a scan shows a process as it is, or leaves it out if it's gone, after any released threads" (
  states: List<u8>,
  is_gone: Bool,
) with Fs, Disk, FileInfo, FileControl = proc_with(stat_line("job")) {
  for state in states {
    Fs.read.answer_next(:ok(released_line(["R", "S", "D", "Z", "X"][state % 5])))
  }

  if is_gone { Fs.read.answer_next(:failed(:missing)) }
  expected = if is_gone { none } else { parse_stat(stat_line("job")) }
  expect read_all().first() == expected
}
