// What the saver and the screen have in common. Each has a thread that does slow work for the
// station, which hands it over through a port, wakes the worker, and may wait for it a little.
import tasks

pub type Worker = saver | screen

pub locked port Stopped = StoppedWorkers { add, has }

pub type StoppedWorkers { workers: List<Worker> = [] }

pub fn StoppedWorkers.new() -> StoppedWorkers { StoppedWorkers {} }

fn StoppedWorkers.add(edit self, worker: Worker) { @workers.push(worker) }

fn StoppedWorkers.has(self, worker: Worker) -> Bool { @workers.has(worker) }

const changes = tasks.Notify.new()

fn Worker.changed(self) -> tasks.Notify { changes.derive(Int(self)) }

// Does each job that `next` gives, until `stop` is called. That cancels any job under way.
pub fn Worker.run<Job: Owned>(self, next: nonblocking fn() -> Job?, work: fn(Job)) {
  tasks.cancel_when(() => @do_jobs(next, work), () => @wait_for_stop())
}

fn Worker.do_jobs<Job: Owned>(self, next: nonblocking fn() -> Job?, work: fn(Job)) {
  while @changed().wait_for_item(next) is :ok(job) { work(job) }
}

fn Worker.wait_for_stop(self) { _ = @changed().wait_until(forever, () => Stopped.has(self)) }

// Call this after each change to the worker's port, from either thread.
pub fn Worker.wake(self) { @changed().wake_all() }

// Waits even if the task is canceled, since the station's last step may have work for it too.
pub fn Worker.wait_until(self, limit: Duration, is_done: nonblocking fn() -> Bool) {
  _ = tasks.uncanceled(limit, () => @changed().wait_until(limit, is_done))
}

pub fn Worker.stop(self) {
  Stopped.add(self)
  @wake()
}
