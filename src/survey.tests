import ./jobs { Candidate }
import ./samples { mersenne, scanned_file }

// Each of these differs from the first in one way.
const near_jobs = [
  Job { candidate: mersenne(9941), test: :prp(3, 1) },
  Job { candidate: mersenne(9941), test: :prp(5, 1) },
  Job { candidate: mersenne(9941), test: :prp(3, 5) },
  Job { candidate: mersenne(9941), test: :lucas_lehmer },
  Job { candidate: mersenne(9949), test: :prp(3, 1) },
  Job { candidate: Candidate { ..mersenne(9941), k: 3 }, test: :prp(3, 1) },
  Job { candidate: Candidate { ..mersenne(9941), b: 6 }, test: :prp(3, 1) },
  Job { candidate: Candidate { ..mersenne(9941), c: 1 }, test: :prp(3, 1) },
]

type JobIndex = Int where 0 <= it < 8
type FolderName = a | b | c
data Saved { folder: FolderName, job: JobIndex, iteration: u32? }

fn pass_of(files: [Saved]) -> Pass {
  var pass: Pass = Map()
  for index, saved in files {
    file = scanned_file("p{index}_", near_jobs[saved.job], saved.iteration)
    pass.get_or_insert(saved.folder.name, FolderScan {}).checkpoints.push(file)
  }

  pass
}

test "matches a simple model" (earlier: List<Saved>, later: List<Saved>) {
  found = findings(pass_of(earlier), pass_of(later))
  for index, job in near_jobs {
    reported = found.filter(finding => finding.job == job)
    expect reported.size == if (earlier + later).any(saved => saved.job == index) { 1 } else { 0 }

    copies = later.filter(saved => saved.job == index)
    for finding in reported {
      expect finding.best?.iteration() == copies.filter_map(saved => saved.iteration).max()
      expect finding.is_duplicated() == copies.any(saved => saved.folder != copies[0].folder)
      expect finding.locations.sum(at => at.checkpoints.size) == copies.size
    }
  }
}

test "an abandoned copy that's ahead of the running one is the best" {
  forgotten = Saved { folder: :a, job: 0, iteration: 900 }
  [finding] = findings(
    pass_of([forgotten, Saved { folder: :b, job: 0, iteration: 5 }]),
    pass_of([forgotten, Saved { folder: :b, job: 0, iteration: 6 }]),
  ) else panic("there's one job")
  expect finding.locations.map(at => at.verdict) == [:idle, :advanced]
  expect finding.activity() == :running and finding.best?.iteration() == 900
}

test "a tie goes to the first that was found" {
  pass = pass_of([
    Saved { folder: :a, job: 0, iteration: 0 },
    Saved { folder: :b, job: 0, iteration: 0 },
  ])
  expect findings(pass, pass)[0].best?.name == "p0_"
}

test "a job is shown with its own lock files, as the second pass saw them" {
  first = pass_of([
    Saved { folder: :a, job: 0, iteration: 5 },
    Saved { folder: :a, job: 1, iteration: 5 },
  ])
  var second = copy first
  second["a"].lock_files =
    ["p0_.lock", "p1_.lock", "lock"].map(name => LockFile { name, hold: :leftover })
  expect findings(first, second)[0].locations[0].lock_files.map(lock => lock.name)
    == ["p0_.lock", "lock"]
}
