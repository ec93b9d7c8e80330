// Reads what /proc shows of processes. Paths here start below /proc, as in "123/status".
// A process may be another user's, or end at any time, so each caller decides what a failure means.
import io
import system { Stat }

pub fn full_path(path: Str) -> Text { "/proc/{path}" }

fn path_to(path: Str) -> Path { system.any_path(full_path(path)) }

// A process's name can hold any bytes.
pub fn read_text(path: Str) -> Text { io.read(path_to(path)).utf8_lossy() }

// The folder of a process that has ended lists nothing.
pub fn list_names(path: Str) -> List<Text> {
  io.list_names(path_to(path)) catch io.Error { reason: :missing, .. } { [] }
}

// A link's target is only looked up, and never opened.
pub fn stat(path: Str) -> Stat? { io.stat(path_to(path)) }

fn ids_in(path: Str) -> List<Int> { list_names(path).filter_map(name => name.to_int()) }

pub fn process_ids() -> List<Int> { ids_in("") }

// The ids of the survey's threads, one of which is its id as a process.
pub fn own_ids() -> List<Int> { ids_in("self/task") }

// The folder of each thread. One that has ended shows little, even if it's the main thread and the
// others go on.
pub fn threads_of(process: Int) -> List<Text> {
  list_names("{process}/task").map(id => "{process}/task/{id}")
}
