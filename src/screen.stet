// Prints from a thread of its own. A terminal may be paused for any time, and that mustn't stop the
// handset or lose a line.
import io
import tasks
import ./worker { Worker }

// How long a screen that has kept up may hold up the handset.
const wait_limit = 100ms

// How long one that hasn't may hold up a shutdown.
const shutdown_limit = 1s

// That's four listings of a full roll.
const far_behind = 1000

pub locked port Screen = Backlog { add, waiting, note_printed, size }

// The lines that haven't been printed yet, oldest first.
pub type Backlog { lines: List<Text> = [] }

pub fn Backlog.new() -> Backlog { Backlog {} }

fn Backlog.add(edit self, take lines: List<Text>) {
  claim @lines == old @lines + old lines

  @lines.append(lines)
}

fn Backlog.waiting(self) -> List<Text>? {
  claim if result is some(lines) { lines == @lines } else { @lines.size == 0 }

  if @lines.is_empty() { none } else { @lines }
}

fn Backlog.note_printed(edit self, count: Size) {
  claim @lines == (old @lines)[count..]

  if count > @lines.size { panic("only lines that were waiting are printed") }
  @lines.remove_range(0, count)
}

fn Backlog.size(self) -> Size { @lines.size }

// Returns once the lines have been printed, or sooner if the screen is behind.
pub fn show(lines: [LogLine]) {
  claim before Screen.add(texts) { texts == lines.map(line => "{line}\n") }
  claim if succeeds and lines.size > 0 { Screen.add.calls.size == 1 }

  if lines.is_empty() { return }
  has_kept_up = Screen.size() == 0
  Screen.add(lines.map(line => "{line}\n"))
  Worker.screen.wake()
  if has_kept_up { catch_up(wait_limit) }
}

// Whether every line so far has been printed.
pub fn is_up_to_date() -> Bool { Screen.size() == 0 }

pub fn is_far_behind() -> Bool { Screen.size() >= far_behind }

fn catch_up(limit: Duration) { Worker.screen.wait_until(limit, () => Screen.size() == 0) }

// Prints what's shown, until `stop` is called.
pub fn run() {
  Worker.screen.run(() => Screen.waiting(), lines => print(lines))
}

pub fn stop() {
  catch_up(shutdown_limit)
  Worker.screen.stop()
}

fn print(lines: [Text]) {
  // No line leaves the backlog before it has been written, or the write has failed.
  claim before io.write_stdout(bytes) { bytes == lines.join("").bytes }
  claim before Screen.note_printed(count) { count == lines.size and io.write_stdout called }

  // Nobody will ever read output that's closed, and the handset goes on without it.
  io.write_stdout(lines.join("")) catch _ {
    if tasks.is_canceled() { return }
  }

  Screen.note_printed(lines.size)
  Worker.screen.wake()
}
