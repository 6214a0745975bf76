// The commands that a handset's user types, one on each line of standard input.
import streams
import system
import tasks

const max_line_size = 256

pub type Command = leave | join | roll | count

pub type Keyboard { lines: streams.LineReader, has_ended: Bool = false }

pub fn Keyboard.new() -> Keyboard { Keyboard { lines: streams.LineReader.new(max_line_size) } }

// A handset runs on without its keyboard, so once the input has ended, this waits until it's
// canceled.
pub fn Keyboard.wait(self) -> Stdin.read {
  if not @has_ended { return Stdin.read(max_line_size) }
  _ = tasks.sleep(forever)
  :canceled
}

// Takes what `wait` returned, and returns a command for each line that it completes, or none for a
// line that isn't one.
pub fn Keyboard.commands(edit self, take input: Stdin.read) -> List<Command?> {
  var typed = List<u8>(), commands = List<Command?>()
  match take input {
    :ok(bytes) => typed = bytes
    :closed | :failed(_) | :malformed => @has_ended = true
    :timed_out | :canceled => return []
  }

  loop {
    has_line = @lines.next_from_buffer(edit typed, @has_ended) catch _ {
      commands.push(none)
      continue
    }

    if not has_line { return commands }
    word = @lines.line().trim().lower_ascii().utf8_lossy()
    if not word.is_empty() { commands.push(Command.from_name(word)) }
  }
}
