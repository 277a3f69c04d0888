test "if all her input was read, only its whole lines were sent ahead" {
  var ahead = count_buffered("status\nconfirm", :complete)
  expect ahead.has_next_line()
  ahead.drop_line()
  expect not ahead.has_next_line() and not ahead.needs_recount()
}

test "if some wasn't read, so was the next line, and the rest is counted after that" {
  (input, line_count) = each(("", 1), ("status\n", 2), ("status\nconfirm", 2))
  var ahead = count_buffered(input, each(:too_much, :broken))
  for _ in 0..line_count {
    expect ahead.has_next_line() and not ahead.needs_recount()
    ahead.drop_line()
  }

  expect ahead.needs_recount()
}
