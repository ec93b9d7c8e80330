// What's proved of the findings of any two passes, beyond the claims of `survey.findings` itself.
import ./activity
import ./advice
import ./corrections
import ./jobs
import ./names
import ./passes { Pass }
import ./queues
import ./survey {
  Finding, Location, all_checkpoints, findings, is_best, is_shown, known_from, observed, saw,
  seen_in,
}

// ---- Which jobs are reported

// A job is called duplicated just when the second pass saw it in two folders.
pub proof fn duplicates_are_named(first: Pass, second: Pass, finding: Finding) {
  require findings(first, second).has(finding)

  claim finding.is_duplicated() == any one: Text {
    any other: Text {
      one != other and saw(second, finding.job, one) and saw(second, finding.job, other)
    }
  }

  prove finding.locations.all_distinct(at => at.folder)
  prove every at in finding.locations {
    (at.checkpoints.size > 0) == saw(second, finding.job, at.folder)
  }
}

// A damaged PRP checkpoint adds no job, if both passes find a valid one of its candidate.
pub proof fn damage_adds_no_job(first: Pass, second: Pass, finding: Finding) {
  // as make_pass claims
  require corrections.invents_no_job(first), corrections.invents_no_job(second)
  require findings(first, second).has(finding), finding.job.test is :prp(_, _)
  require corrections.has_valid_prp(first, finding.job.candidate)
  require corrections.has_valid_prp(second, finding.job.candidate)

  claim corrections.has_valid_checkpoint(first, finding.job)
    or corrections.has_valid_checkpoint(second, finding.job)
}

// ---- When a job is running

// Moving, renaming and copying the checkpoints that I already had never makes a job look running.
pub proof fn running_takes_new_work(first: Pass, second: Pass, finding: Finding) {
  require findings(first, second).has(finding), finding.activity() is :running

  claim any now in all_checkpoints(second) {
    now.checkpoint.job == finding.job
      and now.checkpoint.condition is :valid(_)
      and every then in all_checkpoints(first) { then.checkpoint != now.checkpoint }
  }

  prove any at in finding.locations {
    observed(at.folder, first, second, known_from(first)).judge(finding.job).activity is :running
  }
}

// If every lock file is or may be a leftover, no job is stalled or queued, and only real progress
// makes one running.
pub proof fn leftover_locks_prove_nothing(first: Pass, second: Pass, finding: Finding) {
  require findings(first, second).has(finding)
  require every at in finding.locations { activity.no_lock_is_held(seen_in(second, at.folder)) }

  claim finding.activity() is not (:stalled | :queued)
  claim if finding.activity() is :running {
    any at in finding.locations {
      activity.got_further(finding.job, seen_in(first, at.folder), seen_in(second, at.folder))
    }
  }
}

// A copy that has let go of its lock may have quit, whatever else is in its folder. So it's never
// called running, or picked as the copy to leave running.
pub proof fn a_copy_that_quit_is_not_running(
  first: Pass,
  second: Pass,
  finding: Finding,
  at: Location,
) {
  require findings(first, second).has(finding), finding.locations.has(at)
  require activity.lock_by_the_rules(finding.job, seen_in(first, at.folder)) is :held
  require activity.lock_by_the_rules(finding.job, seen_in(second, at.folder)) is not :held

  claim at.verdict.activity is :unknown
  claim not advice.leaders(finding).has(at)
}

// ---- When a job is abandoned or finished

// A job isn't called abandoned or finished if any folder that held it changed, was locked or wasn't
// all read.
pub proof fn live_work_is_not_abandoned_or_finished(
  first: Pass,
  second: Pass,
  finding: Finding,
  folder: Text,
) {
  require findings(first, second).has(finding), finding.activity() is :abandoned | :finished
  require saw(first, finding.job, folder) or saw(second, finding.job, folder)

  claim activity.stood_still(finding.job, seen_in(first, folder), seen_in(second, folder))
  claim activity.only_others_are_locked(finding.job, seen_in(first, folder))
  claim activity.only_others_are_locked(finding.job, seen_in(second, folder))

  prove observed(folder, first, second, known_from(first)).judge(finding.job).activity is :abandoned
}

// A job isn't called abandoned or finished while it's in the queue of a folder that holds a lock
// for it, or may.
pub proof fn work_in_a_locked_queue_is_not_abandoned_or_finished(
  first: Pass,
  second: Pass,
  finding: Finding,
  folder: Text,
) {
  require findings(first, second).has(finding)
  require activity.is_listed_under_lock(finding.job, seen_in(second, folder))

  claim finding.activity() is not (:abandoned | :finished)

  prove is_shown(finding.job, folder, first, second, known_from(first))
  prove observed(folder, first, second, known_from(first)).judge(finding.job).activity
    is not :abandoned
}

// A job isn't called abandoned or finished while it's in the queue of a folder where any job runs.
pub proof fn work_behind_a_running_job_is_not_abandoned_or_finished(
  first: Pass,
  second: Pass,
  finding: Finding,
  other: Finding,
  running: Location,
) {
  require findings(first, second).has(finding), findings(first, second).has(other)
  require other.locations.has(running), running.verdict.activity is :running
  require queues.is_listed(finding.job, seen_in(second, running.folder).queue)

  claim finding.locations.any(at => at.folder == running.folder)
  claim finding.activity() is not (:abandoned | :finished)

  prove observed(running.folder, first, second, known_from(first)).is_busy
  prove is_shown(finding.job, running.folder, first, second, known_from(first))
  prove observed(running.folder, first, second, known_from(first)).judge(finding.job).activity
    is not :abandoned
}

// A job is finished just when every copy is abandoned, and some folder has a result that matches
// it.
pub proof fn finished_takes_a_result(first: Pass, second: Pass, finding: Finding) {
  require findings(first, second).has(finding)

  claim (finding.activity() is :finished)
    == (finding.locations.all(at => at.verdict.activity is :abandoned) and any _, folder in second {
      any file in folder.results {
        any pattern, _ in file.first_lines { jobs.matches(pattern, finding.job) }
      }
    })
}

// ---- Which checkpoint the work goes on from

// A checkpoint that's named for one exponent is never recommended for another.
pub proof fn best_is_not_named_for_another(first: Pass, second: Pass, finding: Finding) {
  require findings(first, second).has(finding)

  claim if finding.best is some(best) {
    not names.is_named_for_another(best.name, finding.job.candidate.n)
  }
}

// A copy that's left running isn't redoing work: it has a new checkpoint that no other is ahead of.
pub proof fn leader_is_not_behind(first: Pass, second: Pass, finding: Finding) {
  require findings(first, second).has(finding)

  claim every at in advice.leaders(finding) {
    any file in at.new_saves {
      activity.is_new(file, finding.job, seen_in(second, at.folder), known_from(first))
        and is_best(file, finding.job, all_checkpoints(second))
    }
  }

  prove every at in finding.locations {
    every file in at.new_saves {
      activity.is_new(file, finding.job, seen_in(second, at.folder), known_from(first))
    }
  }

  prove every at in finding.locations {
    every file in at.new_saves { all_checkpoints(second).has(file) }
  }
}

// Whichever locked queue gets to a job that's left queued, it has a checkpoint to start from, and
// no valid checkpoint is ahead of any that it could pick.
pub proof fn queued_work_is_not_redone(first: Pass, second: Pass, finding: Finding, folder: Text) {
  require findings(first, second).has(finding), advice.can_stay_queued(finding)
  require activity.is_listed_under_lock(finding.job, seen_in(second, folder))

  claim any file in seen_in(second, folder).checkpoints {
    names.is_starting_point(file.name) and is_best(file, finding.job, all_checkpoints(second))
  }

  claim every file in seen_in(second, folder).checkpoints {
    if file.checkpoint.job == finding.job and names.is_starting_name(file.name) {
      is_best(file, finding.job, all_checkpoints(second))
    }
  }

  prove observed(folder, first, second, known_from(first)).judge(finding.job).activity
    is not :abandoned
  prove any at in finding.locations {
    at.folder == folder and at.verdict.activity is not :abandoned
  }

  prove any at in finding.locations { at.folder == folder and at.verdict.activity is :queued }

  prove every file in seen_in(second, folder).checkpoints {
    if file.checkpoint.job == finding.job {
      all_checkpoints(second).has(file) and every at in finding.locations {
        if at.folder == folder { at.checkpoints.has(file) }
      }
    }
  }

  best = finding.best else return
  at = finding.locations.first_where(each => each.folder == folder and advice.is_ready(each, best))
    else return
  start = at.checkpoints.first_where(
    each => each.iteration() == best.iteration() and names.is_starting_point(each.name)
  ) else return
  prove seen_in(second, folder).checkpoints.has(start) and start.checkpoint.job == finding.job
}
