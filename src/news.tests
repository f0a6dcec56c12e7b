test "splitting a text loses nothing, not even a blank line" (parts: List<Text>) {
  text = parts.join("\n")
  expect text_of(open_lines(text)) == text
  expect open_lines(text).size == text.count("\n") + 1
}

test "a backlog has the last 100 lines, however they arrive" {
  lines = List.filled_by(each(0, 99, 100, 101, 250), number => Line { text: "{number}" })
  var backlog = Backlog()
  for batch in lines.chunks(each(1, 7, 100, 250)) { backlog.add(batch) }
  backlog.add([])
  expect backlog.lines == lines.last_items(100) and backlog.is_cut == (lines.size > 100)
}
