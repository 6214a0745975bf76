// Saves the roll from a thread of its own. A write or a sync can't be interrupted, and a bad disk
// mustn't silence a handset, or a guest would be reported missing and a guide would get no alerts.
import tasks
import ./marks { Marks }
import ./packet { Call }
import ./report { Report }
import ./saved
import ./worker { Worker }

// How long a save may hold up the handset.
const wait_limit = 1s
const retry_delay = 10s

pub locked port Saves = SaveSlot { offer, job, set, on_disk, is_saving, was_slow }

pub data Job { changed: List<Report>, marks: Marks }

pub type Stage = idle | idle_after_slow_save | saving(Job) | waiting_to_retry

// It has room for one save at a time. `stored` is what the store held when the saver last looked,
// which can be read during a write.
pub type SaveSlot { stored: Frozen<saved.State>, stage: Stage = :idle }

pub fn SaveSlot.new(take stored: Frozen<saved.State>) -> SaveSlot { SaveSlot { stored } }

fn SaveSlot.offer(edit self, take job: Job) -> Bool {
  if @stage is not :idle | :idle_after_slow_save { return false }
  @stage = :saving(job)
  true
}

fn SaveSlot.job(self) -> Job? {
  if @stage is :saving(job) { job } else { none }
}

fn SaveSlot.set(edit self, take stage: Stage, take stored: Frozen<saved.State>) {
  @stage = stage
  @stored = stored
}

fn SaveSlot.on_disk(self) -> Frozen<saved.State> { @stored }

fn SaveSlot.is_saving(self) -> Bool { @stage is :saving(_) }

fn SaveSlot.was_slow(self) -> Bool { @stage is :idle_after_slow_save }

pub fn saved_marks() -> Marks { Saves.on_disk().marks() }

pub fn has_saved(call: Call) -> Bool { Saves.on_disk().has(call) }

// Saves the marks and the reports that have changed, and returns once they're on a healthy disk. If
// the disk is slow or failing it returns sooner, and a later call picks up what was left.
pub fn remember(reports: [Report], marks: Marks) {
  stored = Saves.on_disk()
  changed = stored.unsaved(reports)
  if changed.is_empty() and stored.has_marks(marks) { return }

  // Each wait also puts off the next beat. So on a disk that's known to be too slow, only a new
  // report or order is waited for, or every alert would hold up all those after it.
  has_news = not changed.is_empty() or not stored.has_order_of(marks)
  is_worth_waiting = has_news or not Saves.was_slow()
  if not Saves.offer(Job { changed, marks }) { return }
  Worker.saver.wake()
  if is_worth_waiting {
    Worker.saver.wait_until(wait_limit, () => not Saves.is_saving())
  }
}

// Does the saves that `remember` asks for, until `stop` is called. One that has begun is finished.
pub fn run() { Worker.saver.run(() => Saves.job(), save) }

pub fn stop() { Worker.saver.stop() }

fn save(job: Job) {
  due = Clock.monotonic() + wait_limit
  tasks.uncanceled(forever, () => saved.put(job.changed, job.marks)) catch e {
    Log.line("couldn't save the roll, and will try again: {e}")
    move_to(:waiting_to_retry)
    _ = tasks.sleep(retry_delay)
  }

  move_to(if Clock.monotonic() > due { :idle_after_slow_save } else { :idle })
}

fn move_to(take stage: Stage) {
  Saves.set(stage, saved.state())
  Worker.saver.wake()
}
