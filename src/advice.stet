// Decides what should be done about a job. The report puts it into words.
import ./names
import ./passes { CheckpointFile }
import ./results
import ./survey { Finding, Location }

pub type Advice =
  | nothing_to_resume(result_at: results.Place)
  | no_valid_checkpoint
  | resume(best: CheckpointFile, Caution?)
  | leave_queued(best: CheckpointFile)
  | leave_running(best: CheckpointFile, Choice)

// Resuming beside a live process would do the work twice, so the advice says what's in the way.
pub type Caution =
  | stop_running_copy
  | check_not_running
  | check_lock_holder
  | put_in_place(folders: List<Text>)

// Which copy to leave running.
pub type Choice = sole_copy | stop_all_but(folder: Text) | check_which(folders: List<Text>)

fn folders_of(locations: [Location]) -> List<Text> { locations.map(at => at.folder) }

// This copy is running, and has itself saved a checkpoint that's as far along as `best`.
spec fn keeps_up(at: Location, best: CheckpointFile) -> Bool {
  at.verdict.activity is :running
    and any file in at.new_saves { file.iteration() == best.iteration() }
}

// The copies that are worth leaving to run.
pub fn leaders(finding: Finding) -> List<Location> {
  claim result.size
    == if finding.best is some(best) {
      finding.locations.count(at => keeps_up(at, best))
    } else {
      0
    }

  claim every at in result {
    finding.locations.has(at) and finding.best is some(best) and keeps_up(at, best)
  }

  best = finding.best else return []
  finding.locations.filter(
    at => at.verdict.activity is :running
      and at.new_saves.any(file => file.iteration() == best.iteration())
  )
}

// Returns none if no copy is worth leaving to run.
fn choose_copy(finding: Finding) -> Choice? {
  spec running_count = finding.locations.count(at => at.verdict.activity is :running)
  claim (result is none) == leaders(finding).is_empty()
  claim (result is some(:sole_copy)) == (leaders(finding).size == 1 and running_count == 1)

  // A lone leader is picked over other running copies, unless only other copies hold locks, or may.
  claim (result is some(:stop_all_but(_)))
    == (leaders(finding) is [leader]
      and running_count > 1
      and (leader.lock_state() is :held
        or finding.locations.all(at => at == leader or at.lock_state() is :free)))
  claim if result is some(:stop_all_but(folder)) {
    leaders(finding) is [leader] and folder == leader.folder
  }

  leading = leaders(finding)
  if leading.is_empty() { return none }
  [leader] = leading else return :check_which(folders_of(leading))

  running = finding.locations.filter(at => at.verdict.activity is :running)
  if running.size == 1 { return :sole_copy }
  if leader.lock_state() is :held { return :stop_all_but(leader.folder) }

  // The leader's checkpoint may only have been copied in, so the running copies that hold a lock
  // are named with it. If none does, stopping the others could still cost a stalled copy that holds
  // one.
  rivals = if running.any(at => at.lock_state() is :held) { running } else { finding.locations }
  contenders = rivals.filter(at => at == leader or at.lock_state() is not :free)
  if contenders.size == 1 {
    :stop_all_but(leader.folder)
  } else {
    :check_which(folders_of(contenders))
  }
}

// The job has a checkpoint here that it could start from, and all such are as far along as `best`.
pub spec fn is_ready(at: Location, best: CheckpointFile) -> Bool {
  (any file in at.checkpoints { names.is_starting_name(file.name) })
    and every file in at.checkpoints {
      if names.is_starting_name(file.name) {
        file.checkpoint.condition is :valid(iteration) and best.iteration() == iteration
      }
    }
}

pub spec fn can_stay_queued(finding: Finding) -> Bool {
  finding.activity() is :queued and finding.best is some(best) and every at in finding.locations {
    if at.verdict.activity is :queued { is_ready(at, best) }
  }
}

fn can_start_from(at: Location, best: CheckpointFile) -> Bool {
  claim result == is_ready(at, best)

  furthest = best.iteration() else return false
  starts = at.checkpoints.filter(file => names.is_starting_point(file.name))
  not starts.is_empty() and starts.all(file => file.iteration() == furthest)
}

// The queued folders in which the job would start behind `best`.
fn unready_locations(finding: Finding, best: CheckpointFile) -> List<Location> {
  claim result
    == finding.locations.filter(at => at.verdict.activity is :queued and not is_ready(at, best))

  finding.locations.filter(at => at.verdict.activity is :queued and not can_start_from(at, best))
}

pub fn advise(finding: Finding) -> Advice {
  spec is_finished = finding.activity() is :finished
  claim (result is :nothing_to_resume(_)) == is_finished
  claim if result is :nothing_to_resume(place) { finding.first_result == place }
  claim (result is :no_valid_checkpoint) == (finding.best is none and not is_finished)

  // The checkpoint that's named is the best one.
  claim if result is :resume(named, _) | :leave_queued(named) | :leave_running(named, _) {
    finding.best == named
  }

  // Only an abandoned job is resumed with no caution.
  claim if result is :resume(_, caution) { (caution is none) == (finding.activity() is :abandoned) }

  // A job is left queued just when each of its queued folders is ready.
  claim (result is :leave_queued(_)) == can_stay_queued(finding)
  claim if result is :resume(best, some(:put_in_place(folders))) {
    folders == folders_of(unready_locations(finding, best))
  }

  // It's left running just when it has a leader.
  claim (result is :leave_running(_, _)) == (leaders(finding).size > 0)
  claim if result is :leave_running(_, choice) { choose_copy(finding) == choice }

  // No copy is stopped in favor of one that's no further on, since that may only be its mirror.
  claim if result is :leave_running(best, :stop_all_but(_)) {
    finding.locations.count(at => keeps_up(at, best)) == 1
  }

  // Nor is one that holds a lock stopped in favor of one that holds none.
  claim if result is :leave_running(_, :stop_all_but(_))
      and finding.locations.any(at => at.lock_state() is :held) {
    leaders(finding) is [leader] and leader.lock_state() is :held
  }

  state = finding.activity()
  if state is :finished and finding.first_result is some(place) { return :nothing_to_resume(place) }
  best = finding.best else return :no_valid_checkpoint
  match state {
    :running => match choose_copy(finding) {
      some(choice) => :leave_running(best, choice)
      none => :resume(best, :stop_running_copy)
    }
    :unknown => :resume(best, :check_not_running)
    :stalled => :resume(best, :check_lock_holder)
    :queued => match unready_locations(finding, best) {
      [] => :leave_queued(best)
      unready => :resume(best, :put_in_place(folders_of(unready)))
    }
    :abandoned | :finished => :resume(best, none)
  }
}
