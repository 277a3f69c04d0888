import ./commands

fn last_line_of(errors: [u8], chunk_size: Int) -> Text? {
  var last = LastLine()
  for chunk in errors.chunks(chunk_size) { last.add(chunk) }
  last.text()
}

test "the last non-blank line is cleaned and then cut, however it arrives" {
  size = each(1, 2, 7, 10_000)
  expect last_line_of("", size) is none
  expect last_line_of(" \r\n\t\n\u{1b}", size) is none
  expect last_line_of("checking\nno such host\r\n \n\u{7}\n", size) == "no such host"
  expect last_line_of("checking\n  unfinished", size) == "  unfinished"
  expect last_line_of("a\rb\u{1b}[0m\u{9b}\u{202e}c\n", size) == "ab[0mc"
  expect last_line_of("\u{0}".repeat(5_000) + "é".repeat(5_000), size) == "é".repeat(200)
  expect last_line_of(['a', 0xff, 'b'], size) == "a\u{fffd}b"
}

test "whatever is written, the line is short and safe to show" (errors: List<u8>, times: u8) {
  flood = List.filled(times, errors).join([])
  line = last_line_of(flood, 3)
  expect line == last_line_of(flood, 1 << 30)
  if line is some(text) {
    expect commands.is_printable(text) and text.char_count() <= 200
  }
}
