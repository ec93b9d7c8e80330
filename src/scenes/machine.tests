// Helpers for the tests that run the real main on a simulated machine.
import file_details
import io
import system
import server/scenarios { CommandResult, main_host, run_command, start_command, wait, write_file }
import ../main as program
import ../samples { FakeProcess, lucas_lehmer_file }

pub fn with_tool(scene: fn()) {
  scenarios.run(
    program.main,
    autostart: false,
    files: [("/proc/locks", ""), ("/proc/self/mountinfo", ""), ("work/notes", "")],
    scene,
  )
}

pub fn write_lines(path: Str, lines: [Str]) { write_file(path, lines.join("\n") + "\n") }

pub fn move(from: Str, to: Str) {
  main_host().run_function(() => {
    io.rename(system.any_path(from), system.any_path(to)) catch _ { panic("it can be moved") }
  })
}

pub fn remove(path: Str) {
  main_host().run_function(() => {
    io.remove_tree(system.any_path(path)) catch _ { panic("it can be removed") }
  })
}

pub fn link(path: Str, target: Str) {
  main_host().run_function(() => {
    file_details.make_symlink(system.any_path(target), system.any_path(path)) catch _ {
      panic("it can be made")
    }
  })
}

pub fn set_mode(path: Str, mode: u8) {
  main_host().run_function(() => {
    file_details.chmod(system.any_path(path), mode) catch _ { panic("it's there") }
  })
}

// From now on, just these paths can't be read.
pub fn deny(paths: [Text]) {
  main_host().edit_disk(disk => { disk.denied = copy paths })
}

pub fn start_process(process: FakeProcess) {
  main_host().run_function(() => {
    samples.add_process(process) catch _ { panic("it can be shown") }
  })
}

// Starts the process too, if it isn't there yet.
pub fn hold_lock(path: Str, process: Int = 77) {
  if scenarios.read_file("/proc/{process}/status") is none {
    start_process(FakeProcess { id: process, folder: "elsewhere" })
  }

  write_file(path, "")
  line = main_host().run_function(() => samples.lock_line(system.any_path(path), process) catch _ {
    panic("it was just written")
  })

  held = scenarios.read_file("/proc/locks") else panic("the machine has a lock list")
  write_file("/proc/locks", held + line)
}

// The report of a survey in which everything can be read, and nothing changes.
pub fn full_report() -> List<Text> {
  result = run_command("work")
  expect result.exit_code == 0
  result.stdout.lines().map(line => copy line)
}

// Runs the survey, and changes the disk between its passes.
pub fn survey_while(folders: Str, change: fn()) -> CommandResult {
  process = start_command("--wait 1s {folders}")
  wait(500ms)
  change()
  exit_code = process.wait_for_exit(1m) else panic("the survey ends")
  CommandResult { exit_code, stdout: process.stdout(), stderr: process.stderr() }
}

// Saves checkpoints of M9941 before each pass, by their paths below work/, and returns the advice.
pub fn advice_after(earlier: [(Str, u32)], later: [(Str, u32)]) -> Text {
  save_all(earlier)
  survey_while("work", () => save_all(later)).stdout.lines()[1].trim()
}

fn save_all(saves: [(Str, u32)]) {
  for (name, iteration) in saves {
    write_file("work/{name}", lucas_lehmer_file(9941, iteration))
  }
}

// work/a queues M9941, M2281 and M9949, in that order. The last has its checkpoint in work/old.
pub fn write_queue_of_three(before_second: Str = "") {
  write_file("work/a/p9941", lucas_lehmer_file(9941, 100))
  write_file("work/a/p2281", lucas_lehmer_file(2281, 100))
  write_file("work/old/p9949", lucas_lehmer_file(9949, 9000))
  write_file(
    "work/a/worktodo.txt",
    "[Worker #1]\nTest=N/A,9941,74,1\n{before_second}DoubleCheck=2281,74,1\nTest=9949\n",
  )
}

// The first job of `write_queue_of_three` saves between the passes.
pub fn report_while_the_first_runs() -> Text {
  result = survey_while("work", () => write_file("work/a/p9941", lucas_lehmer_file(9941, 200)))
  expect result.exit_code == 0
  result.stdout
}
