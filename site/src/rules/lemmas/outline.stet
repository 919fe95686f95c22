// Why copying a group into an outline leaves its steps as they were.
part of outline

proof fn splits_at_line(lines: [Line], at: Int) {
  require 0 <= at < lines.size

  claim saved_parts(lines)
    == saved_parts(lines[..at]) + saved_parts([lines[at]]) + saved_parts(lines[at + 1..])
}

proof fn replacing_keeps_steps(
  above: [Part],
  was: [Part],
  now: [Part],
  below: [Part],
  groups: Groups,
) {
  require written_out(now, groups) == written_out(was, groups)

  claim written_out(above + now + below, groups) == written_out(above + was + below, groups)
}
