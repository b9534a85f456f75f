// What the unit tests share.
import ./processes { Entry }

// The keeper leads its session, so this is the ID of both.
pub const keeper = 5

// The command leads its group, so this is the ID of both.
pub const job_group = 10

// By default, it's an orphan in the job's group.
pub fn process(
  pid: Int,
  state: u8 = 'S',
  parent: Int = keeper,
  group: Int = job_group,
  session: Int = keeper,
  name: Str = "job",
) -> Entry {
  Entry { pid, name, state, parent, group, session, threads: 1, start_time: 99 }
}

// What /proc/PID/stat would hold.
pub fn stat_of(entry: Entry) -> List<u8> {
  concat([
    "{entry.pid} ({entry.name}) {Char(entry.state)} {entry.parent} {entry.group} {entry.session} ",
    "0 0 0 0 0 0 0 0 0 0 0 0 0 {entry.threads} 0 {entry.start_time}",
  ])
}
