// Finds the last non-blank line of a program's errors, in little memory however much it writes.

const max_chars = 200

pub type LastLine {
  earlier: Text? = none,        // The last non-blank line that has ended.
  current: List<Char> = [],     // How the line that hasn't ended begins.
  is_blank: Bool = true,        // Whether all of that line is blank, so far.
  partial_char: List<u8> = [],  // A character that the latest chunk cut in two.
}

pub fn LastLine.new() -> LastLine { LastLine {} }

pub fn LastLine.add(edit self, chunk: [u8]) {
  // Nothing before a line that's plainly not blank can matter. Skipping it keeps a noisy program
  // from timing out while it waits to be read.
  visible = chunk.find_last_where(byte => byte is '!'..='~')
  if visible is some(at) and chunk[..at].find_last('\n') is some(newline) {
    self = LastLine()
    @add_chars(chunk[newline..])
  } else {
    @add_chars(chunk)
  }
}

fn LastLine.add_chars(edit self, chunk: [u8]) {
  bytes = @partial_char + chunk
  whole = bytes.trim_partial_char()
  @partial_char = bytes[whole.size..]
  for char in whole.utf8_lossy().chars {
    if char == '\n' {
      @earlier = @text()
      @current.clear()
      @is_blank = true
    } else if not char.is_unsafe_to_print() {
      if not char.is_space() { @is_blank = false }
      if @current.size < max_chars { @current.push(char) }
    }
  }
}

// Returns the line without control characters, since it ends up on operators' screens.
pub fn LastLine.text(self) -> Text? {
  if @is_blank { return @earlier }
  var line = ""
  for char in @current { line.push_char(char) }
  line
}
