// What has to be so of any plain lines that say a job exactly.
part of bound

// The position of the line that starts the job at a run.
spec fn line_of(at: Size, lines: [Line], ticks: [Tick]) -> Int {
  if at >= ticks.size { return 0 }

  lines.find_where(line => line.starts(ticks[at]) > 0) else 0
}

proof fn a_run_has_a_line(at: Size, lines: [Line], ticks: [Tick], runs: Runs) {
  require say_plainly(lines, ticks, runs), is_on_the_clock(at, ticks, runs)

  spec which = line_of(at, lines, ticks)
  claim 0 <= which < lines.size and lines[which].fields.matches(ticks[at].shown)
  claim keeps_quiet(lines[which].fields, ticks, runs, false)
  claim if ticks[at].is_repeat {
    not lines[which].fields.is_fixed() and keeps_quiet(lines[which].fields, ticks, runs, true)
  }

  prove every other in 0..ticks.size {
    if not runs.has(other) { lines[which].starts(ticks[other]) == 0 }
  }
}

proof fn lines_never_cross(a: Int, b: Int, at: Size, lines: [Line], ticks: [Tick], runs: Runs) {
  require say_plainly(lines, ticks, runs), 0 <= a < lines.size, 0 <= b < lines.size, at < ticks.size

  claim a == b or lines[a].starts(ticks[at]) == 0 or lines[b].starts(ticks[at]) == 0
}

proof fn each_needs_a_line(positions: [Size], lines: [Line], ticks: [Tick], runs: Runs) {
  require say_plainly(lines, ticks, runs), keep_apart(positions, ticks, runs)

  claim positions.size <= lines.size

  prove every at in positions {
    spec which = line_of(at, lines, ticks)
    0 <= which < lines.size
      and lines[which].fields.matches(ticks[at].shown)
      and keeps_quiet(lines[which].fields, ticks, runs, false)
  } by {
    a_run_has_a_line(at, lines, ticks, runs)
  }

  pigeonhole_in_range(positions, at => line_of(at, lines, ticks), 0, lines.size)
}
