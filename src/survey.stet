// Gathers each job's copies from every folder, and picks the checkpoint to resume.
import ./activity { Activity, Verdict }
import ./jobs { Job }
import ./scan { CheckpointFile, FolderScan, LockFile, Pass }

// One job in one folder, with the files that the second pass saw.
pub data Location {
  folder: Text,
  verdict: Verdict,
  checkpoints: List<CheckpointFile>,
  lock_files: List<LockFile>,
}

pub data Finding { job: Job, locations: List<Location>, best: CheckpointFile? }

pub fn Finding.activity(self) -> Activity {
  // One abandoned copy doesn't make a job abandoned, or hide one that's running.
  claim (result is :abandoned) == @locations.all(at => at.verdict.activity is :abandoned)
  claim (result is :running) == @locations.any(at => at.verdict.activity is :running)

  liveliest =
    @locations.min_by(at => Int(at.verdict.activity)) else panic("a job is found in a folder")
  liveliest.verdict.activity
}

pub fn Finding.folder_count(self) -> Int { @locations.count(at => not at.checkpoints.is_empty()) }

pub fn Finding.is_duplicated(self) -> Bool { @folder_count() > 1 }

// `best` is a valid checkpoint of this job that none of `files` is ahead of. It's only none if the
// job has no valid checkpoint.
spec fn is_best(best: CheckpointFile?, job: Job, files: [CheckpointFile]) -> Bool {
  match best {
    none => every file in files {
      if file.checkpoint.job == job { file.checkpoint.condition is :damaged(_) }
    }
    some(chosen) => files.has(chosen)
      and chosen.checkpoint.job == job
      and chosen.checkpoint.condition is :valid(furthest)
      and every file in files {
        if file.checkpoint.job == job and file.checkpoint.condition is :valid(iteration) {
          iteration <= furthest
        }
      }
  }
}

fn best_checkpoint(job: Job, files: [CheckpointFile]) -> CheckpointFile? {
  claim is_best(result, job, files)

  files
    .filter(file => file.checkpoint.job == job and file.iteration() is not none)
    .max_by(file => file.iteration() else panic("only valid checkpoints are left"))
}

fn all_checkpoints(pass: Pass) -> List<CheckpointFile> {
  claim every _, folder in pass {
    every file in folder.checkpoints { result.has(file) }
  }

  claim every file in result {
    any _, folder in pass { folder.checkpoints.has(file) }
  }

  pass.values().flat_map(folder => folder.checkpoints)
}

// A job whose files went away during the survey keeps its location, so that the report can say so.
fn locate_jobs(first: Pass, second: Pass) -> Map<Job, List<Location>> {
  var locations = Map<Job, List<Location>>()
  for folder in Set.of(first.keys() + second.keys()) {
    earlier = first.get(folder) else FolderScan {}
    later = second.get(folder) else FolderScan {}
    for job in jobs_of(earlier.checkpoints + later.checkpoints) {
      locations.get_or_insert(job, []).push(Location {
        folder,
        verdict: activity.judge(job, earlier, later),
        checkpoints: activity.files_of(job, later),
        lock_files: activity.lock_files_of(job, later),
      })
    }
  }

  locations
}

fn jobs_of(files: [CheckpointFile]) -> List<Job> {
  Set.of(files.map(file => file.checkpoint.job)).keys()
}

pub fn findings(first: Pass, second: Pass) -> List<Finding> {
  claim every finding in result { is_best(finding.best, finding.job, all_checkpoints(second)) }

  files = all_checkpoints(second)
  locate_jobs(first, second)
    .map((job, locations) => Finding { job, locations, best: best_checkpoint(job, files) })
}
