// Waits for the death of a process that isn't a child.
import unix
import ./outcome { Refusal }

pub type Pid = Int where 0 < it

// With its start time, a process ID can't be mistaken for a later process's.
pub type Watched { pid: Pid, start_time: Int }

// Returns none if the process has died already.
pub fn Watched.find(pid: Pid) -> Watched? {
  match Machine.process(pid) {
    :ok(info) => Watched { pid, start_time: info.start_time else panic("Linux gives a start time") }
    :failed(:missing) => none
    :failed(cause) => fail Refusal("can't watch process {pid}: {cause}")
  }
}

// Returns false if the task was canceled first. A process that can't be watched counts as dead.
pub fn Watched.wait_for_death(self) -> Bool {
  ProcessControl.wait_for_exit(@pid, @start_time) is not :canceled | :timed_out
}
