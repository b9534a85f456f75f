// The process that the script starts. It shares the script's process group, so whatever kills that
// group kills it too. It therefore leaves the job to a second copy of this program, the keeper,
// which has a session of its own.
import exec
import system
import unix
import ./job
import ./lifeline { Descriptor }
import ./outcome { Refusal, Status }

fn start_keeper() -> exec.ChildId {
  arguments: List<Text> = ["--keeper-for={Process.pid()}"] + Env.args().map(word => "{word}")
  options = exec.Start {
    input: :inherit,
    output: :inherit,
    error: :inherit,
    passes_inherited_fds: true,
    group: :new_session,
    argv0: "tether-keeper",
  }

  match exec.start_detached(exec.any_program("/proc/self/exe", arguments), options) {
    :started(keeper) => keeper
    :not_runnable => fail Refusal("can't start the keeper")
    :failed(cause) => fail Refusal("can't start the keeper: {cause}")
  }
}

// Returns the keeper's status, which is the one for the script.
pub fn run(pipe: Descriptor) -> Status {
  // Neither this process nor any that it starts holds the script's end of the pipe.
  claim before start_keeper() { lifeline.close_write_ends(pipe) returned _ }

  lifeline.close_write_ends(pipe)
  job.status_of(exec.wait_for_end(start_keeper()))
}
