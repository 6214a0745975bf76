// Saves the roll from a thread of its own. A write or a sync can't be interrupted, and a bad disk
// mustn't silence a handset, or a guest would be reported missing and a guide would get no alerts.
import tasks
import ./marks { Marks }
import ./packet { Call }
import ./report { Report }
import ./saved

// How long a save may hold up the handset.
const wait_limit = 1s
const retry_delay = 10s

const desk_changed = tasks.Notify.new()

pub locked port Desk = Tray { offer, job, set, on_disk, is_saving, was_slow, close, is_closed }

pub data Job { changed: List<Report>, marks: Marks }

pub type Stage = idle | idle_after_slow_save | saving(Job) | waiting_to_retry

// `stored` is what the store held when the saver last looked, which can be read during a write.
pub type Tray { stored: Frozen<saved.State>, stage: Stage = :idle, has_closed: Bool = false }

pub fn Tray.new(take stored: Frozen<saved.State>) -> Tray { Tray { stored } }

fn Tray.offer(edit self, take job: Job) -> Bool {
  if @stage is not :idle | :idle_after_slow_save { return false }
  @stage = :saving(job)
  true
}

fn Tray.job(self) -> Job? {
  if @stage is :saving(job) { job } else { none }
}

fn Tray.set(edit self, take stage: Stage, take stored: Frozen<saved.State>) {
  @stage = stage
  @stored = stored
}

fn Tray.on_disk(self) -> Frozen<saved.State> { @stored }

fn Tray.is_saving(self) -> Bool { @stage is :saving(_) }

fn Tray.was_slow(self) -> Bool { @stage is :idle_after_slow_save }

fn Tray.close(edit self) { @has_closed = true }

fn Tray.is_closed(self) -> Bool { @has_closed }

pub fn has_saved(call: Call) -> Bool { Desk.on_disk().has(call) }

// Saves the marks and the reports that have changed, and returns once they're on a healthy disk. If
// the disk is slow or failing it returns sooner, and a later call picks up what was left.
pub fn remember(reports: [Report], marks: Marks) {
  stored = Desk.on_disk()
  changed = stored.unsaved(reports)
  if changed.is_empty() and stored.has_marks(marks) { return }

  // Each wait also puts off the next beat. So on a disk that's known to be too slow, only a new
  // report or order is waited for, or every alert would hold up all those after it.
  has_news = not changed.is_empty() or not stored.has_order_of(marks)
  is_worth_waiting = has_news or not Desk.was_slow()
  if not Desk.offer(Job { changed, marks }) { return }
  desk_changed.wake_all()
  if is_worth_waiting {
    _ = tasks.uncanceled(
      wait_limit,
      () => desk_changed.wait_until(wait_limit, () => not Desk.is_saving()),
    )
  }
}

// Does the saves that `remember` asks for, until `stop` is called. One that has begun is finished.
pub fn run() {
  tasks.cancel_when(do_jobs, () => { _ = desk_changed.wait_until(forever, () => Desk.is_closed()) })
}

pub fn stop() {
  Desk.close()
  desk_changed.wake_all()
}

fn do_jobs() {
  while desk_changed.wait_for_item(() => Desk.job()) is :ok(job) {
    due = Clock.monotonic() + wait_limit
    tasks.uncanceled(forever, () => saved.put(job.changed, job.marks)) catch e {
      Log.line("couldn't save the roll, and will try again: {e}")
      move_to(:waiting_to_retry)
      _ = tasks.sleep(retry_delay)
    }

    move_to(if Clock.monotonic() > due { :idle_after_slow_save } else { :idle })
  }
}

fn move_to(take stage: Stage) {
  Desk.set(stage, saved.state())
  desk_changed.wake_all()
}
