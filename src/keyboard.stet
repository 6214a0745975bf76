// The commands that a handset's user types, one on each line of standard input.
import streams
import system
import tasks
import ./free_time { Length }

const max_line_size = 256

// A `free` with a bad length is still a command, since a guest is refused for another reason first.
// So is a `dismiss` with no name.
pub type Command = leave | join | roll | free(Length?) | gather | count | dismiss(who: Text)

pub type Keyboard { lines: streams.LineReader, has_ended: Bool = false }

pub fn Keyboard.new() -> Keyboard { Keyboard { lines: streams.LineReader.new(max_line_size) } }

// A handset runs on without its keyboard, so once the input has ended, this waits until it's
// canceled.
pub fn Keyboard.wait(self) -> Stdin.read {
  if not @has_ended { return Stdin.read(max_line_size) }
  _ = tasks.sleep(forever)
  :canceled
}

// Takes what `wait` returned, and returns a command for each line that it completes, or none for a
// line that isn't one.
pub fn Keyboard.commands(edit self, take input: Stdin.read) -> List<Command?> {
  var typed = List<u8>(), commands = List<Command?>()
  match take input {
    :ok(bytes) => typed = bytes
    :closed | :failed(_) | :malformed => @has_ended = true
    :timed_out | :canceled => return []
  }

  loop {
    has_line = @lines.next_from_buffer(edit typed, @has_ended) catch _ {
      commands.push(none)
      continue
    }

    if not has_line { return commands }
    line = @lines.line().trim().utf8_lossy()
    if not line.is_empty() { commands.push(parse_command(line)) }
  }
}

fn parse_command(line: Str) -> Command? {
  match line.lower_ascii().words().list() {
    ["leave"] => :leave
    ["join"] => :join
    ["roll"] => :roll
    ["free", length] => :free(parse_length(length))
    ["free", ..] => :free(none)
    ["gather"] => :gather
    ["count"] => :count
    ["dismiss", ..] => :dismiss(after_first_word(line))
    else => none
  }
}

fn after_first_word(line: Str) -> Str {
  word = line.words().first() else return ""
  line.trim_start().trim_prefix(word).trim()
}

fn parse_length(word: Str) -> Length? {
  (suffix, unit) = if word.ends_with("m") { ("m", 1m) } else { ("s", 1s) }
  digits = try word.strip_suffix(suffix)
  Length.of(unit * (try digits.parse_digits(10)))
}
