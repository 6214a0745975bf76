// Saves the roll from a task of its own. A sync can't be interrupted, and a bad disk mustn't
// silence a handset, or a guest would be reported missing and a guide would get no alerts.
import tasks
import ./free_time { SavedFreeTime }
import ./report { Id, Report }
import ./saved

// How long a save may hold up the handset.
const wait_limit = 1s
const retry_delay = 10s

const desk_changed = tasks.Notify.new()

pub shared port Desk = Stage { offer, job, set, is_saving, was_slow }

pub data Job { changed: List<Report>, missing: Set<Id>, kept: SavedFreeTime }

pub type Stage = idle | idle_after_slow_save | saving(Job) | waiting_to_retry

fn Stage.offer(edit self, take job: Job) -> Bool {
  if self is not :idle | :idle_after_slow_save { return false }
  self = :saving(job)
  true
}

fn Stage.job(self) -> Job? {
  if self is :saving(job) { job } else { none }
}

fn Stage.set(edit self, take stage: Stage) { self = stage }

fn Stage.is_saving(self) -> Bool { self is :saving(_) }

fn Stage.was_slow(self) -> Bool { self is :idle_after_slow_save }

// Saves the reports that have changed, who is missing and the free time, and returns once they're
// on a healthy disk. If the disk is slow or failing it returns sooner, and a later call picks up
// what was left.
pub fn remember(reports: [Report], missing: Set<Id>, kept: SavedFreeTime) {
  changed = saved.unsaved(reports)
  if changed.is_empty() and missing == saved.missing() and kept == saved.free_time() { return }

  // Each wait also puts off the next beat. So marks alone aren't waited for on a disk that's known
  // to be too slow, or every alert would hold up all those after it.
  is_only_marks = changed.is_empty() and kept.order == saved.free_time().order
  is_worth_waiting = not (is_only_marks and Desk.was_slow())
  if not Desk.offer(Job { changed, missing, kept }) { return }
  desk_changed.wake_all()
  if is_worth_waiting {
    _ = tasks.uncanceled(
      wait_limit,
      () => desk_changed.wait_until(wait_limit, () => not Desk.is_saving()),
    )
  }
}

// Does the saves that `remember` asks for, until it's canceled.
pub fn run() {
  while desk_changed.wait_for_item(() => Desk.job()) is :ok(job) {
    due = Clock.monotonic() + wait_limit
    tasks.uncanceled(forever, () => saved.put(job.changed, job.missing, job.kept)) catch e {
      Log.line("couldn't save the roll, and will try again: {e}")
      move_to(:waiting_to_retry)
      _ = tasks.sleep(retry_delay)
    }

    move_to(if Clock.monotonic() > due { :idle_after_slow_save } else { :idle })
  }
}

fn move_to(take stage: Stage) {
  Desk.set(stage)
  desk_changed.wake_all()
}
