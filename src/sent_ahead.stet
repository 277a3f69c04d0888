// The lines that reached the server before a trial's reply was sent. They don't show that the
// operator can still reach the machine, so none of them can confirm it.
import net
import server/listener

const max_read_ahead = 8 << 20  // so that a flood behind a `trial` can't use up the memory

pub type SentAhead {
  pub readonly line_count: Size = 0,  // How many of her next lines count as sent ahead.
  is_partial: Bool = false,           // Whether some of her input couldn't be read to count it.
}

pub fn SentAhead.nothing() -> SentAhead { SentAhead {} }

// Counts all the lines that have arrived, including those that the system still holds.
pub fn SentAhead.count(edit connection: listener.Connection) -> SentAhead {
  reading = read_ahead(edit connection)
  count_buffered(connection.buffered(), reading)
}

pub fn SentAhead.has_next_line(self) -> Bool { @line_count > 0 }

pub fn SentAhead.drop_line(edit self) {
  if @line_count > 0 { @line_count -= 1 }
}

// What couldn't be read is counted once the lines before it have been answered.
pub fn SentAhead.needs_recount(self) -> Bool { @is_partial and @line_count == 0 }

// How reading ahead ended.
type Reading = complete | too_much | broken

fn read_ahead(edit connection: listener.Connection) -> Reading {
  loop {
    match Net.peek(connection.socket) {
      :quiet => return :complete
      // To read it or write to it would lose the buffered lines, and one may be a `revert`.
      :broken => return :broken
      :has_input if connection.buffered_size() >= max_read_ahead => return :too_much
      :has_input => connection.fill_buffer() catch :closed { return :complete }
    }
  }
}

fn count_buffered(input: [u8], reading: Reading) -> SentAhead {
  whole_lines = input.count(byte => byte == '\n')
  match reading {
    :complete => SentAhead { line_count: whole_lines }
    // The next line's newline may be in what wasn't read, so that line counts too.
    :too_much | :broken => SentAhead { line_count: whole_lines + 1, is_partial: true }
  }
}
