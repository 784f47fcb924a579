// The command's reports on random yards, against a second opinion.
import server/scenarios { CommandResult, run_command }
import ../geometry
import ../helpers { point }
import ../main { with_tool }
import ../search
import ../second_opinion { Opinion, Row, closed_off }
import ../sketches { Sketch }
import ../survey { Chart }
import ../yard

// Random yards only test the kinds of sentence that they happen to get.
fn expect_each_came_up(reports: [Text], phrases: [Str]) {
  expect phrases.filter(phrase => not reports.any(text => text.contains(phrase))) == []
}

// The joints of a path that aren't on the straight way from the joint before to the end of their
// own leg. That end may be off the grid, so the way there is scaled up.
fn turns_of(path: [search.Link]) -> List<Text> {
  var turns = List<Text>()
  for i in 1..path.size {
    (before, leg) = (path[i - 1].leg.from, path[i].leg)
    (in_x, in_y) = (i128(leg.from.x - before.x), i128(leg.from.y - before.y))
    (out_x, out_y) = (i128(leg.heading.x) * leg.run, i128(leg.heading.y) * leg.run)
    is_on_the_way = in_x * out_y == in_y * out_x and in_x * out_x >= 0 and in_y * out_y >= 0
    if not is_on_the_way { turns.push("{leg.from.x},{leg.from.y}") }
  }

  turns
}

fn row_for(kind: Str, reading: survey.Reading) -> Row {
  name = reading.name
  far = reading.distance
    else return Row { kind, name, low: closed_off, high: closed_off, turns: [] }
  Row { kind, name, low: far.length.low, high: far.length.high, turns: turns_of(far.path) }
}

// Checks that the tables show what was measured, and that all of the advice follows from them.
fn checked_report(sketch: Sketch) -> Text {
  outcome = run_command("", input: sketch.file())
  sections = outcome.stdout.split_text("\n\n").list()
  expect sections.size == sketch.anchors.size + 1

  var opinions = List<Opinion>()
  for i, measured in survey.measure(Chart(yard.parse(sketch.file()))) {
    lines = sections[i].lines()
    expect lines[0] == "Anchor a{i} at {sketch.anchors[i].x},{sketch.anchors[i].y}"
    rows = lines[2..].map(line => Row.read(line))
    expect rows
      == measured.needs.map(need => row_for("need", need))
        + measured.hazards.map(hazard => row_for("hazard", hazard))

    opinion = second_opinion.judge("a{i}", rows, sketch.reach)
    expect lines[1] == "  {opinion.verdict}"
    opinions.push(opinion)
  }

  expect sections[sketch.anchors.size] == second_opinion.conclude(opinions, sketch)
  expect outcome.exit_code == if opinions.all(opinion => opinion.length is none) { 1 } else { 0 }
  outcome.stdout
}

test "each line of a random yard's report agrees with a second opinion" with scenarios {
  set_time_limit(120s)
  with_tool(() => {
    drawn = sketches.draw_many(plain: 1200, safer: 1200, penned: 300)
    reports = drawn.map(sketch => checked_report(sketch))

    expect_each_came_up(reports, [
      "is closed off",
      "can't get to any hazard",
      "and no hazard is listed",
      "wasn't checked against any",
      "this tether.\nCheck where h2",
      "short of h1.\nCheck where h0",
      "closed off from a2",
      "this tether.\nCheck h0: it's taken as a line",
      "every corner.\nCheck h2: it's taken as a line",
      "every length",
      "Only length",
      "Lengths 2 to",
      "No tether works",
      "Use anchor a2",
      "short of h2",
      " then ",
    ])
  })
}

// What's printed below the heading for each of these anchors, in the same yard with no lawn.
fn as_anchors(sketch: Sketch, anchors: [geometry.Point]) -> List<Text> {
  if anchors.is_empty() { return [] }
  report = run_command("", input: Sketch { ..sketch, anchors, lawns: [] }.file()).stdout
  report.split_text("\n\n").list()[..anchors.size].map(section => section.lines()[1..].join("\n"))
}

fn rows_in(details: Str) -> List<Row> { details.lines()[1..].map(line => Row.read(line)) }

// Works out the whole report by trying an anchor at each point of each lawn.
fn expected_report(sketch: Sketch) -> Text {
  var report = "", opinions = List<Opinion>()
  for i, details in as_anchors(sketch, sketch.anchors) {
    report.add("Anchor a{i} at {sketch.anchors[i].x},{sketch.anchors[i].y}\n{details}\n\n")
    opinions.push(second_opinion.judge("a{i}", rows_in(details), sketch.reach))
  }

  for i, (a, b) in sketch.lawns {
    var open = List<geometry.Point>()
    for y in min(a.y, b.y)..=max(a.y, b.y) {
      for x in min(a.x, b.x)..=max(a.x, b.x) { open.push(point(x, y)) }
    }

    open.retain(at => (Sketch { solids: sketch.solids, anchors: [at] }).is_accepted())
    details = as_anchors(sketch, open)
    spots = List.filled_by(open.size, k => {
      second_opinion.judge_spot("l{i}", open[k].x, open[k].y, rows_in(details[k]), sketch.reach)
    })

    working = spots.count(spot => spot.opinion.length is not none)
    count = "  Spots that work: {working} of {spots.size}.\n"
    pick = second_opinion.pick(spots) else {
      report.add("Lawn l{i}, where no spot can get to every need\n{count}\n")
      continue
    }

    label = if pick.opinion.length is none { "nearest miss" } else { "best spot" }
    index = spots.find(pick) else panic("the pick is a spot")
    report.add("Lawn l{i}, {label} {pick.x},{pick.y}\n{count}{details[index]}\n\n")
    opinions.push(pick.opinion)
  }

  report + second_opinion.conclude(opinions, sketch)
}

test "a random yard's lawns are reported as if an anchor was tried at each spot" with scenarios {
  set_time_limit(300s)
  with_tool(() => {
    drawn = sketches.draw_many(plain: 200, safer: 200, penned: 100)
    reports = List.filled_by(drawn.size, seed => {
      sketch = drawn[seed].with_lawns(u64(seed))
      stdout = expected_report(sketch)
      exit_code: u8 = if stdout.contains("No tether works") { 1 } else { 0 }
      expect run_command("", input: sketch.file()) == CommandResult { exit_code, stdout }
      stdout
    })

    expect_each_came_up(reports, [
      "best spot",
      "nearest miss",
      "where no spot can get to every need",
      "can't get to any hazard",
      "wasn't checked against any",
      "closed off from the stake",
      "it's taken as a line",
      "Put a stake in l2",
      "Use anchor a1",
      "or on any lawn",
      " then ",
    ])
  })
}

test "a random yard's sizes change only the advice from its length on" with scenarios {
  set_time_limit(120s)
  with_tool(() => {
    drawn = sketches.draw_many(safer: 500, penned: 100)
    reports = List.filled_by(drawn.size, seed => {
      plain = if seed % 4 == 0 { drawn[seed].with_lawns(u64(seed)) } else { drawn[seed] }
      sized = plain.with_sizes(u64(seed))
      before = run_command("", input: plain.file())
      after = run_command("", input: sized.file())
      expect after == CommandResult { exit_code: before.exit_code, stdout: expected_report(sized) }
      expect after.stdout.cut_text(" of length ").0 == before.stdout.cut_text(" of length ").0
      after.stdout
    })

    expect_each_came_up(reports, [
      "Put a stake",
      "Use anchor a2",
      "No tether works",
      "cut to length.\nAt full stretch",
      "cut to length.\nCheck where",
      "cut to length.\nDon't round up to 16",
      "of length 16.\nAt full stretch",
    ])
  })
}
