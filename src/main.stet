// tether [FILE]
//
// Reads a yard, and prints the tether lengths that work at each anchor and at the best spot of each
// lawn, and the one to use.
import cli
import io
import system
import ./advice
import ./report
import ./stakes
import ./survey { Chart }
import ./yard

// Picks where to tie a tether, and how long, so that a puppy reaches what it needs and no hazard.
//
// FILE, or standard input, describes the yard in whole numbers, with a line for each thing:
//
//     reach LENGTH                  how far the puppy stretches past its tether
//     box NAME X,Y X,Y              a solid rectangle, by two opposite corners
//     polygon NAME X,Y X,Y X,Y ...  a solid convex shape
//     anchor NAME X,Y               where a tether could be tied
//     lawn NAME X,Y X,Y             a rectangle where a stake could go, by two opposite corners
//     need NAME X,Y                 a point that the puppy has to reach
//     hazard NAME X,Y ...           a point, a line or an area to keep out of range
//     sizes LENGTH ...              the lengths that tethers are sold in (optional)
//
// Give at least one anchor or lawn. Each point of a lawn is tried as an anchor, and lawns can have
// 1,000,000 points in all. For example, this yard:
//
//     reach 2
//     lawn grass 0,0 20,10
//     need water 4,2
//     need shade 12,8
//     hazard gate 20,3 20,7
//
// gets this advice:
//
//     Put a stake in grass at 5,8, with a tether of length 7.
//     At full stretch, the puppy stops at least 6.033 short of gate.
//
// With a line such as `sizes 10 15 20 30`, the length is rounded up to a listed size. If each one
// is too short, or would let the puppy touch a hazard, you're told to have the tether cut to
// length, and not to round up to the next size if there is one.
//
// It exits with 0 if a tether works, 1 if none does, 2 if the yard can't be read, and 3 if the
// output can't be written, or 141 if that's because a pipe was closed.
data Options { file: cli.FileOrDash? }

Options is cli.Cli { file as "FILE" }

fn complain(exit_code: u8, message: Str) -> u8 {
  io.report(exit_code, "tether: {system.unquoted_line(message)}")
}

fn main() -> u8 {
  options = cli.read<Options>("tether") catch e { return cli.report(e) }
  input = io.reader_or_stdin(options.file?.path()).read_all() catch e { return complain(2, "{e}") }
  text = input.utf8() else return complain(2, "the yard isn't UTF-8 text")
  plan = yard.parse(text) catch mistake { return complain(2, mistake.describe()) }

  chart = Chart(plan)
  anchors = survey.measure(chart)
  findings = stakes.find(chart)
  candidates = stakes.candidates(anchors, findings)
  choice = advice.recommend(candidates, chart.yard.reach, chart.yard.sizes)
  io.with_stdout(add => add(report.write(anchors, findings, chart.yard, choice))) catch e {
    return complain(3, "the output is incomplete: {e}")
  }

  if choice is none { 1 } else { 0 }
}
