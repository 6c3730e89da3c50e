// Splitting a text by `Str.lines`, and then at each CR, loses nothing that was written.
part of notation

spec fn split_at_cr(lines: [List<u8>]) -> List<List<u8>> {
  lines.flat_map(line => line.parts('\r')).filter(line => line.size > 0)
}

proof fn split_at_cr_joins(a: [List<u8>], b: [List<u8>]) {
  claim split_at_cr(a + b) == split_at_cr(a) + split_at_cr(b)
}

// `line_list` only drops the CR of each CR LF, and an empty last line.
proof fn line_list_keeps_all(text: [u8]) {
  decreases text.size
  claim split_at_cr(text.line_list()) == between_breaks(text)

  end = text.find_or_end('\n')
  if end == text.size { return }
  (first, rest) = (text[..end], text[end + 1..])
  line_list_keeps_all(rest)
  split_at_cr_joins([first], rest.parts('\n'))
  if end > 0 and text[end - 1] == '\r' {
    prove first == text[..end - 1] + ['\r'] + []
    parts_join(text[..end - 1], '\r', [])
    prove split_at_cr([first]) == split_at_cr([text[..end - 1]])
    split_at_cr_joins([text[..end - 1]], rest.line_list())
  } else {
    split_at_cr_joins([first], rest.line_list())
  }
}

proof fn lines_keep_all(text: Str) {
  claim split_at_cr(text.lines()) == written_lines(text)

  line_list_keeps_all(text)
  if text.starts_with("\u{feff}") { prove text.lines() == text.bytes[3..].line_list() }
}

proof fn empty_lines_say_nothing(lines: [List<u8>]) {
  decreases lines.size
  claim lines.filter(line => line.size > 0).count(line => has_statement(line))
    == lines.count(line => has_statement(line))

  if lines.size > 0 { empty_lines_say_nothing(lines[..lines.size - 1]) }
}
