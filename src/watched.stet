// Waits for the death of a process that isn't a child.
import unix
import ./outcome { Refusal }

pub type Pid = Int where 0 < it

// With its start time, a process ID can't be mistaken for a later process's.
pub type Watched { pub readonly pid: Pid, start_time: Int }

// Returns none if the process has died already.
pub fn Watched.find(pid: Pid) -> Watched? {
  claim if succeeds {
    (result is none) == (last Machine.process(pid) returned :failed(:missing))
  }

  claim if succeeds and result is some(found) {
    found.pid == pid
      and last Machine.process(pid) returned :ok(info)
      and info.start_time == found.start_time
  }

  match Machine.process(pid) {
    :ok(info) => Watched { pid, start_time: info.start_time else panic("Linux gives a start time") }
    :failed(:missing) => none
    :failed(cause) => fail Refusal("can't watch process {pid}: {cause}")
  }
}

// Returns false if the task was canceled first. A process that can't be watched counts as dead.
pub fn Watched.wait_for_death(self) -> Bool {
  claim last ProcessControl.wait_for_exit(@pid, @start_time) returned end
    and result == (end is not :canceled | :timed_out)

  ProcessControl.wait_for_exit(@pid, @start_time) is not :canceled | :timed_out
}
