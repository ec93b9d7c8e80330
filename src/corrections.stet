// Corrects what a pass recorded of each folder, in the two ways that take knowing all the others.
import ./checkpoints { Checkpoint }
import ./jobs { Candidate, Job }
import ./passes { CheckpointFile, FolderScan, Pass }

// A backup of a live folder has a .pid file too, which names a process that's using the original.
pub fn rule_out_copies(edit pass: Pass) {
  lock_files = pass.values().flat_map(folder => folder.lock_files)
  originals = Set.of(lock_files.flat_map(file => file.users().map(id => (file.name, id))))
  for _, edit folder in pass {
    for edit file in folder.lock_files {
      if file.hold is :in_doubt(id) and originals.has((file.name, id)) { file.hold = :leftover }
    }
  }
}

pub spec fn has_valid_checkpoint(pass: Pass, job: Job) -> Bool {
  any _, folder in pass {
    any file in folder.checkpoints {
      file.checkpoint.job == job and file.checkpoint.condition is :valid(_)
    }
  }
}

pub spec fn has_valid_prp(pass: Pass, candidate: Candidate) -> Bool {
  any job: Job {
    job.candidate == candidate and job.test is :prp(_, _) and has_valid_checkpoint(pass, job)
  }
}

// If a candidate has a valid PRP checkpoint, none of its PRP jobs rests on damaged ones alone.
pub spec fn invents_no_job(pass: Pass) -> Bool {
  every _, folder in pass {
    every file in folder.checkpoints {
      job = file.checkpoint.job
      if job.test is :prp(_, _) and has_valid_prp(pass, job.candidate) {
        has_valid_checkpoint(pass, job)
      }
    }
  }
}

// The PRP jobs that have a valid checkpoint, in the order in which those were found.
fn valid_prp_jobs(pass: Pass) -> List<Job> {
  claim every job: Job {
    result.has(job) == (job.test is :prp(_, _) and has_valid_checkpoint(pass, job))
  }

  files = pass.values().flat_map(folder => folder.checkpoints)
  valid =
    files.filter(file => file.checkpoint.job.test is :prp(_, _) and file.iteration() is not none)
  Set.of(valid.map(file => file.checkpoint.job)).keys()
}

// A damaged PRP checkpoint's base and residue type may be damaged too. If no valid checkpoint of
// its candidate has them, it goes to the job of the first valid one.
fn reassigned_file(file: CheckpointFile, valid: Map<Candidate, List<Job>>) -> CheckpointFile {
  job = file.checkpoint.job
  likely = valid.get(job.candidate) else []
  if job.test is :lucas_lehmer or likely.has(job) { return file }
  test = likely.first()?.test else return file
  CheckpointFile { ..file, checkpoint: Checkpoint { ..file.checkpoint, job: Job { ..job, test } } }
}

fn reassigned_folder(folder: FolderScan, valid: Map<Candidate, List<Job>>) -> FolderScan {
  claim every file in folder.checkpoints { result.checkpoints.has(reassigned_file(file, valid)) }
  claim every now in result.checkpoints {
    folder.checkpoints.any(file => now == reassigned_file(file, valid))
  }

  FolderScan { ..folder, checkpoints: folder.checkpoints.map(file => reassigned_file(file, valid)) }
}

pub fn reassign_damaged(pass: Pass) -> Pass {
  claim invents_no_job(result)

  // A valid checkpoint keeps the job in its header, so it's never recommended for another.
  claim every path, folder in pass {
    every file in folder.checkpoints {
      if file.checkpoint.condition is :valid(_) {
        result.get(path) is some(now) and now.checkpoints.has(file)
      }
    }
  }

  valid = valid_prp_jobs(pass).group_by(job => job.candidate)
  prove every job: Job {
    (valid.get(job.candidate) is some(likely) and likely.has(job))
      == (job.test is :prp(_, _) and has_valid_checkpoint(pass, job))
  }

  prove every candidate, likely in valid { likely.size > 0 and likely[0].candidate == candidate }
  prove every _, folder in pass {
    every file in folder.checkpoints {
      if file.checkpoint.condition is :valid(_) { reassigned_file(file, valid) == file }
    }
  }

  settled = Map.of(pass.keys(), path => (path, reassigned_folder(pass[path], valid)))
  prove every path, folder in pass {
    settled.get(path) is some(now) and identical(now, reassigned_folder(folder, valid))
  }

  prove every path, folder in pass {
    every file in folder.checkpoints {
      if file.checkpoint.condition is :valid(_) {
        settled.get(path) is some(now) and now.checkpoints.has(file)
      }
    }
  }

  prove every job: Job {
    has_valid_checkpoint(settled, job) == has_valid_checkpoint(pass, job)
  }

  settled
}
