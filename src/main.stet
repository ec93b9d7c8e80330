// prime-survey [--wait TIME] FOLDER...
import cli
import exec
import io
import system
import tasks
import ./report
import ./scan
import ./survey

// Tells running prime search jobs from abandoned ones, and finds the best checkpoint for each.
// It only reads, and never takes a lock.
data Options {
  folders: Folders,  // where to look, including subfolders
  wait: Wait = 31m,  // the time between the two passes: longer than your jobs go between saves
}

type Folders = List<cli.File> where it.size > 0
type Wait = Duration where it > 0s, "has to be more than zero"

Options is cli.Cli { folders as "FOLDER", wait as "-w --wait TIME" }

const exit_incomplete: u8 = 1
const exit_failed: u8 = 2

// No file is changed, and no lock is taken. `has_writer_in` counts as a read, but it can only get
// its answer from a lease.
claim never uses files except [files.read, exec.run]
claim never uses Disk.lock
claim never uses FileControl.flock
claim never uses FileInfo.has_writer_in

// Starting a child only counts as a write because its streams could be files. The limits in
// package.stet allow no child but readlink.
claim before exec.run(options: options) {
  options.input is not :file(_, _)
    and options.output is not :file(_, _)
    and options.error is not :file(_, _)
}

fn run(options: Options) -> u8 {
  // The findings are those of two passes, in the order in which they were made, with the second's
  // queues and results.
  claim before survey.findings(earlier, later) {
    passes = scan.make_pass.calls
    passes.size == 2
      and identical(passes[0].result?.folders, some(earlier))
      and identical(passes[1].result?.folders, some(later))
      and any scan.make_pass(_, reads_lines) returned pass {
        reads_lines and identical(pass.folders, later)
      }
  }

  // What's printed is the report of those findings, and nothing else.
  claim before report.render(shown, _) {
    last survey.findings returned found and identical(found, shown)
  }

  claim if succeeds {
    last report.render returned text and io.printed() == text.bytes
  }

  // The exit code is 0 just when everything was read, and no link may hide more.
  claim if succeeds {
    (result == 0) == every scan.make_pass(_, _) returned pass {
      pass.folders.all((_, folder) => folder.is_complete()) and pass.skipped_links.is_empty()
    }
  }

  // A mistyped folder is refused before the long wait.
  roots = options.folders.map(folder => folder.path())
  for root in roots { _ = io.Folder.open_to_read(root) }

  first = scan.make_pass(roots, reads_lines: false)
  count = first.folders.values().sum(folder => folder.checkpoints.size)
  if count > 0 {
    found = system.unquoted_line(count.with_noun("checkpoint", "checkpoints"))
    Log.line("prime-survey: found {found}; looking again in {options.wait} (see --wait)")
    if tasks.sleep(options.wait) is not :woke { fail NoAnswer {} }
  }

  second = scan.make_pass(roots)
  unidentified = second.folders.values().flat_map(folder => folder.unidentified)
  findings = survey.findings(first.folders, second.folders)
  io.with_stdout(add => add(report.render(findings, unidentified)))

  scans = first.folders.values() + second.folders.values()
  errors = scans.flat_map(folder => folder.all_errors())
  for error in Set.of(errors) { Log.line("prime-survey: couldn't read {error}") }

  links = first.skipped_links + second.skipped_links
  for link in Set.of(links) {
    path = system.unquoted_line(report.escaped(link))
    Log.line("prime-survey: didn't follow the link {path}; name it as a folder to survey it")
  }

  if scans.all(folder => folder.is_complete()) and links.is_empty() { return 0 }
  io.report(
    exit_incomplete,
    "prime-survey: the survey is incomplete, so there may be more jobs or better checkpoints",
  )
}

fn main() -> u8 {
  options = cli.read<Options>("prime-survey") catch e { return cli.report(e) }
  run(options) catch e { io.report(exit_failed, "prime-survey: {e}") }
}
