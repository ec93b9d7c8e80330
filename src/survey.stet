// Gathers each job's copies from every folder, and picks the checkpoint to resume.
import ./activity { Activity, Known, Observation, Verdict }
import ./checkpoints { Checkpoint }
import ./jobs { Job }
import ./lock_files { LockFile, LockState }
import ./passes { CheckpointFile, FolderScan, Pass }
import ./results { ResultsFile }

// One job in one folder, with the files that the second pass saw.
pub data Location {
  folder: Text,
  verdict: Verdict,
  checkpoints: List<CheckpointFile>,
  new_saves: List<CheckpointFile>,
  lock_files: List<LockFile>,
}

pub fn Location.lock_state(self) -> LockState { lock_files.state_of(@lock_files, _ => true) }

pub data Finding {
  job: Job,
  locations: List<Location>,
  best: CheckpointFile?,
  first_result: results.Place?,
} where locations.size > 0

pub fn Finding.activity(self) -> Activity {
  // One abandoned copy doesn't make a job abandoned, or hide one that's running.
  claim (result is :abandoned | :finished)
    == @locations.all(at => at.verdict.activity is :abandoned)
  claim (result is :running) == @locations.any(at => at.verdict.activity is :running)

  // Nor does a stalled or queued copy hide one that may be running.
  claim (result is :stalled)
    == (@locations.any(at => at.verdict.activity is :stalled)
      and @locations.all(at => at.verdict.activity is :stalled | :queued | :abandoned))
  claim (result is :queued)
    == (@locations.any(at => at.verdict.activity is :queued)
      and @locations.all(at => at.verdict.activity is :queued | :abandoned))

  // A result only changes the state of a job that would be abandoned.
  claim (result is :finished)
    == (@first_result is not none and @locations.all(at => at.verdict.activity is :abandoned))

  liveliest =
    @locations.min_by(at => Int(at.verdict.activity)) else panic("a job is found in a folder")
  state = liveliest.verdict.activity
  if state is :abandoned and @first_result is not none { :finished } else { state }
}

pub fn Finding.folder_count(self) -> Int { @locations.count(at => not at.checkpoints.is_empty()) }

pub fn Finding.is_duplicated(self) -> Bool {
  claim result == has_two_copies(@locations)

  @folder_count() > 1
}

spec fn has_two_copies(locations: [Location]) -> Bool {
  any i in 0..locations.size {
    any j in 0..i {
      locations[i].checkpoints.size > 0 and locations[j].checkpoints.size > 0
    }
  }
}

// `best` is a valid checkpoint of this job that none of `files` is ahead of. It's only none if the
// job has no valid checkpoint.
pub spec fn is_best(best: CheckpointFile?, job: Job, files: [CheckpointFile]) -> Bool {
  match best {
    none => every file in files {
      if file.checkpoint.job == job { file.checkpoint.condition is :damaged(_) }
    }
    some(chosen) => files.has(chosen)
      and chosen.checkpoint.job == job
      and chosen.checkpoint.condition is :valid(furthest)
      and every file in files {
        if file.checkpoint.job == job and file.checkpoint.condition is :valid(iteration) {
          iteration <= furthest
        }
      }
  }
}

fn best_checkpoint(job: Job, files: [CheckpointFile]) -> CheckpointFile? {
  claim is_best(result, job, files)

  files
    .filter(file => file.checkpoint.job == job and file.iteration() is not none)
    .max_by(file => file.iteration() else panic("only valid checkpoints are left"))
}

pub fn all_checkpoints(pass: Pass) -> List<CheckpointFile> {
  claim every _, folder in pass {
    every file in folder.checkpoints { result.has(file) }
  }

  claim every file in result {
    any _, folder in pass { folder.checkpoints.has(file) }
  }

  pass.values().flat_map(folder => folder.checkpoints)
}

fn all_results(pass: Pass) -> List<ResultsFile> { pass.values().flat_map(folder => folder.results) }

pub fn known_from(first: Pass) -> Known {
  claim every checkpoint: Checkpoint {
    result.has(checkpoint) == any file in all_checkpoints(first) { file.checkpoint == checkpoint }
  }

  Set.of(all_checkpoints(first).map(file => file.checkpoint))
}

// A folder that a pass has no record of was empty, unless the pass couldn't get that far.
pub spec fn seen_in(pass: Pass, folder: Text) -> FolderScan {
  pass.get(folder) else FolderScan { errors: passes.errors_above(pass, folder) }
}

// The pass saw a checkpoint of this job in this folder, whether valid or damaged.
pub spec fn saw(pass: Pass, job: Job, folder: Text) -> Bool {
  any file in seen_in(pass, folder).checkpoints { file.checkpoint.job == job }
}

pub spec fn observed(folder: Text, first: Pass, second: Pass, known: Known) -> Observation {
  earlier = seen_in(first, folder)
  later = seen_in(second, folder)
  Observation {
    first: earlier,
    second: later,
    known,
    is_busy: activity.any_job_runs(earlier, later, known),
  }
}

// The folder held a checkpoint of this job in either pass, or may be going to work on it.
pub spec fn is_shown(job: Job, folder: Text, first: Pass, second: Pass, known: Known) -> Bool {
  saw(first, job, folder)
    or saw(second, job, folder)
    or activity.is_listed_under_lock(job, seen_in(second, folder))
    or activity.is_listed_beside_running_job(job, observed(folder, first, second, known))
}

// Each location is a different folder that holds or awaits this job. Its state and its files are
// those of this job in that folder, with the passes in this order.
spec fn are_faithful(
  locations: [Location],
  job: Job,
  first: Pass,
  second: Pass,
  known: Known,
) -> Bool {
  locations.size > 0 and locations.all_distinct(at => at.folder) and every at in locations {
    earlier = seen_in(first, at.folder)
    later = seen_in(second, at.folder)
    is_shown(job, at.folder, first, second, known)
      and at.verdict == observed(at.folder, first, second, known).judge(job)
      and at.new_saves == activity.new_saves(job, earlier, later, known)
      and at.lock_state() == activity.lock_by_the_rules(job, later)
      and at.checkpoints == later.checkpoints.filter(file => file.checkpoint.job == job)
  }
}

spec fn lists(locations: Map<Job, List<Location>>, job: Job, folder: Text) -> Bool {
  locations.get(job) is some(found) and any at in found { at.folder == folder }
}

// A job whose files went away during the survey keeps its location, so that the report can say so.
fn locate_jobs(first: Pass, second: Pass, known: Known) -> Map<Job, List<Location>> {
  claim every job, found in result { are_faithful(found, job, first, second, known) }
  claim every job, _ in result { all_jobs(first, second).has(job) }
  claim every job: Job {
    every folder: Text {
      lists(result, job, folder)
        == (all_jobs(first, second).has(job) and is_shown(job, folder, first, second, known))
    }
  }

  var locations = Map<Job, List<Location>>()
  surveyed = all_jobs(first, second)
  folders = Set.of(first.keys() + second.keys()).keys()
  for folders_done, folder in folders {
    invariant every job, found in locations { are_faithful(found, job, first, second, known) }
    invariant every job: Job {
      every other: Text {
        lists(locations, job, other)
          == (folders[..folders_done].has(other)
            and surveyed.has(job)
            and is_shown(job, other, first, second, known))
      }
    }

    spec before = locations
    earlier = first.get(folder) else FolderScan { errors: passes.errors_above(first, folder) }
    later = second.get(folder) else FolderScan { errors: passes.errors_above(second, folder) }
    observation = activity.observe(earlier, later, known)
    present = jobs_in_folder(observation, surveyed)
    prove every job: Job {
      present.has(job) == (surveyed.has(job) and is_shown(job, folder, first, second, known))
    }

    prove not folders[..folders_done].has(folder)
    for jobs_done, job in present {
      invariant every each, found in locations { are_faithful(found, each, first, second, known) }
      invariant every each: Job {
        every other: Text {
          lists(locations, each, other)
            == if other == folder {
              present[..jobs_done].has(each)
            } else {
              lists(before, each, other)
            }
        }
      }

      locations.get_or_insert(job, []).push(Location {
        folder,
        verdict: observation.judge(job),
        checkpoints: activity.files_of(job, later),
        new_saves: activity.new_saves(job, earlier, later, known),
        lock_files: activity.lock_files_of(job, later),
      })
    }
  }

  prove every job, found in locations { lists(locations, job, found[0].folder) }
  locations
}

fn jobs_of(files: [CheckpointFile]) -> List<Job> {
  claim result.all_distinct(job => job)
  claim every job: Job {
    result.has(job) == any file in files { file.checkpoint.job == job }
  }

  Set.of(files.map(file => file.checkpoint.job)).keys()
}

// Only checkpoints add jobs to the report.
fn all_jobs(first: Pass, second: Pass) -> List<Job> {
  claim every job: Job {
    result.has(job) == any folder: Text { saw(first, job, folder) or saw(second, job, folder) }
  }

  jobs_of(all_checkpoints(first) + all_checkpoints(second))
}

fn jobs_in_folder(folder: Observation, surveyed: [Job]) -> List<Job> {
  claim result.all_distinct(job => job)
  claim every job: Job {
    result.has(job)
      == (folder.first.checkpoints.any(file => file.checkpoint.job == job)
        or folder.second.checkpoints.any(file => file.checkpoint.job == job)
        or (surveyed.has(job) and folder.awaits(job)))
  }

  awaited = surveyed.filter(job => folder.awaits(job))
  Set.of(jobs_of(folder.first.checkpoints + folder.second.checkpoints) + awaited).keys()
}

pub fn findings(first: Pass, second: Pass) -> List<Finding> {
  // Every job that either pass saw is reported, once, with every folder that held it.
  claim result.all_distinct(finding => finding.job)
  claim every job: Job {
    every folder: Text {
      if saw(first, job, folder) or saw(second, job, folder) {
        any finding in result {
          finding.job == job and finding.locations.any(at => at.folder == folder)
        }
      }
    }
  }

  // No queue or result adds a job, but each is shown with every folder that awaits it.
  claim every finding in result {
    any folder: Text {
      saw(first, finding.job, folder) or saw(second, finding.job, folder)
    }
  }

  claim every finding in result {
    every folder: Text {
      if is_shown(finding.job, folder, first, second, known_from(first)) {
        finding.locations.any(at => at.folder == folder)
      }
    }
  }

  claim every finding in result {
    are_faithful(finding.locations, finding.job, first, second, known_from(first))
  }

  claim every finding in result { is_best(finding.best, finding.job, all_checkpoints(second)) }

  // The checkpoints alone decide which that is, even in a tie.
  claim every finding in result {
    finding.best == best_checkpoint(finding.job, all_checkpoints(second))
  }

  claim every finding in result {
    results.is_result_of(finding.first_result, finding.job, all_results(second))
  }

  files = all_checkpoints(second)
  results_files = all_results(second)
  locate_jobs(first, second, known_from(first)).map((job, locations) => Finding {
    job,
    locations,
    best: best_checkpoint(job, files),
    first_result: results.first_result(results_files, job),
  })
}
