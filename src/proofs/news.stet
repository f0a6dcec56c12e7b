// Lemmas about two backlogs that agree, for the proof in town_secrecy.stet.
part of news

pub proof fn backlogs_show_alike(a: Backlog, b: Backlog, is_excused_tonight: Bool, tonight: Night) {
  require a.agrees_in_public(b)

  claim if a.to_show(is_excused_tonight, tonight) returns lines
      and b.to_show(is_excused_tonight, tonight) returns other_lines {
    lines.size == other_lines.size
      and if a.agrees_for(b, is_excused_tonight, tonight) { lines == other_lines }
  }

  same_lines_pass(
    a.lines,
    b.lines,
    line => not is_excused_tonight or is_public(line.secrecy, tonight),
  )
}

proof fn same_lines_pass(a: [Line], b: [Line], passes: fn(Line) -> Bool) {
  require a.size == b.size and every at, line in a { passes(line) == passes(b[at]) }

  claim a.filter(passes).size == b.filter(passes).size
  claim if every at, line in a { line == b[at] or not passes(line) } {
    a.filter(passes) == b.filter(passes)
  }

  if a.size > 0 { same_lines_pass(a[..a.size - 1], b[..b.size - 1], passes) }
}
