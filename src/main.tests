// These tests run the real main on a simulated machine.
import server/scenarios { CommandResult, run_command, start_command }
import ./second_opinion { Opinion, Row, closed_off }
import ./sketches { Sketch, Style }

const garden: [u8] = embed "../examples/garden.yard"

fn with_tool(scene: fn()) {
  scenarios.run(main, autostart: false, () => {
    scenarios.write_file("garden.yard", garden)
    scene()
  })
}

// Runs a yard with a post at 0,0 and water 5 away, and any other lines.
fn run_with(lines: Str) -> CommandResult {
  run_command("", input: "reach 2\nanchor post 0,0\nneed water 3,4\n{lines}")
}

// Runs a yard with water inside a closed fence, whose east side is from x = 30 to 31.
fn run_fenced(lines: [Str]) -> CommandResult {
  fenced = """
    reach 2
    box fence -1,-1 31,0
    box fence -1,20 31,21
    box fence -1,0 0,20
    box fence 30,0 31,20
    need water 20,2
    """
  run_command("", input: "{fenced}\n{lines.join("\n")}\n")
}

fn verdict_with(lines: Str) -> Text { run_with(lines).stdout.lines()[1].trim() }

test "the garden in the README" with scenarios {
  expected = """
    Anchor porch at 8,10
      Lengths 19 to 25 work: shade takes 19, and pond rules out 26 and up.
      need    water  4.472 to 4.473    straight
      need    shade  18.393 to 18.395  by way of 14,24
      hazard  gate   32.062 to 32.063  straight
      hazard  pond   27.228 to 27.230  by way of 20,18

    Anchor tree at 11,22
      Lengths 13 to 16 work: water takes 13, and pond rules out 17 and up.
      need    water  12.206 to 12.207  straight
      need    shade  6.767 to 6.769    by way of 14,24
      hazard  gate   31.076 to 31.077  by way of 14,18
      hazard  pond   18.165 to 18.167  by way of 14,24

    Anchor post at 27,20
      No length works: water takes 25, but pond rules out 6 and up.
      need    water  24.351 to 24.352  straight
      need    shade  11.224 to 11.226  by way of 20,24
      hazard  gate   13.601 to 13.602  straight
      hazard  pond   7.905 to 7.906    straight

    Use anchor porch with a tether of length 19.
    At full stretch, the puppy stops at least 6.228 short of pond.

    """
  with_tool(() => {
    expect run_command("garden.yard") == CommandResult { stdout: expected }
  })
}

test "each anchor says which lengths work, and what limits them" with scenarios {
  with_tool(() => {
    expect verdict_with("hazard gate 9,0")
      == "Lengths 5 to 6 work: water takes 5, and gate rules out 7 and up."
    expect verdict_with("hazard gate 9,0\nhazard pond 0,-8")
      == "Only length 5 works: water takes 5, and pond rules out 6 and up."
    expect verdict_with("hazard gate 3,0")
      == "No length works: water takes 5, but gate rules out every length."
    expect verdict_with("") == "Lengths from 5 up work: water takes 5, and no hazard is listed."
    expect verdict_with("box n -1,1 1,2\nbox s -1,-2 1,-1\nbox w -2,-1 -1,1\nbox e 1,-1 2,1")
      == "No length works: water is closed off."
  })
}

test "when no tether works, it says so and exits with 1" with scenarios {
  expected = """
    Anchor post at 0,0
      No length works: water takes 5, but gate rules out 5 and up.
      need    water  exactly 5.000  straight
      hazard  gate   exactly 7.000  straight

    No tether works at any anchor.

    """
  with_tool(() => {
    expect run_with("hazard gate 7,0") == CommandResult { exit_code: 1, stdout: expected }
  })
}

test "a yard with no hazard line is told that none was checked" with scenarios {
  expected = """
    Anchor post at 0,0
      Lengths from 5 up work: water takes 5, and no hazard is listed.
      need  water  exactly 5.000  straight

    Use anchor post with a tether of length 5.
    No hazard is listed, so this tether wasn't checked against any.

    """
  with_tool(() => {
    expect run_with("# hazard pond 6,0\n") == CommandResult { stdout: expected }
  })
}

test "when no tether works, a missing hazard line isn't mentioned" with scenarios {
  expected = """
    Anchor lamp at 40,10
      No length works: water is closed off.
      need  water  closed off

    No tether works at any anchor.

    """
  with_tool(() => {
    expect run_fenced(["anchor lamp 40,10"]) == CommandResult { exit_code: 1, stdout: expected }
  })
}

test "a gate on the outer face of a closed fence is named after the advice" with scenarios {
  lines = ["anchor post 26,10", "hazard gate 31,8 31,12"]
  expected = """
    Anchor post at 26,10
      Lengths from 10 up work: water takes 10, and the puppy can't get to any hazard.
      need    water  exactly 10.000  straight
      hazard  gate   closed off

    Use anchor post with a tether of length 10.
    Check where gate is drawn: it's closed off from post, so it doesn't limit this tether.

    """
  with_tool(() => {
    expect run_fenced(lines) == CommandResult { stdout: expected }
  })
}

test "when no tether works, a hazard that's closed off gets no closing line" with scenarios {
  lines = ["anchor post 26,10", "hazard gate 30,8 30,12", "hazard road 45,0 45,20"]
  expected = """
    Anchor post at 26,10
      No length works: water takes 10, but gate rules out 2 and up.
      need    water  exactly 10.000  straight
      hazard  gate   exactly 4.000   straight
      hazard  road   closed off

    No tether works at any anchor.

    """
  with_tool(() => {
    expect run_fenced(lines) == CommandResult { exit_code: 1, stdout: expected }
  })
}

test "hazards that are closed off are named last, in the file's order" with scenarios {
  lines = [
    "anchor lamp 40,10",
    "anchor post 26,10",
    "hazard road 45,0 45,20",
    "hazard pond 2,8 6,8 6,12 2,12",
    "hazard gate 31,8 31,12",
  ]
  expected = """
    Anchor lamp at 40,10
      No length works: water is closed off.
      need    water  closed off
      hazard  road   exactly 5.000  straight
      hazard  pond   closed off
      hazard  gate   exactly 9.000  straight

    Anchor post at 26,10
      Lengths 10 to 17 work: water takes 10, and pond rules out 18 and up.
      need    water  exactly 10.000  straight
      hazard  road   closed off
      hazard  pond   exactly 20.000  straight
      hazard  gate   closed off

    Use anchor post with a tether of length 10.
    At full stretch, the puppy stops at least 8.000 short of pond.
    Check where road is drawn: it's closed off from post, so it doesn't limit this tether.
    Check where gate is drawn: it's closed off from post, so it doesn't limit this tether.

    """
  with_tool(() => {
    expect run_fenced(lines) == CommandResult { stdout: expected }
  })
}

test "a hazard that's closed off only from another anchor isn't named" with scenarios {
  lines = ["anchor lamp 40,10", "anchor post 26,10", "hazard pond 2,8 6,8 6,12 2,12"]
  expected = """
    Anchor lamp at 40,10
      No length works: water is closed off.
      need    water  closed off
      hazard  pond   closed off

    Anchor post at 26,10
      Lengths 10 to 17 work: water takes 10, and pond rules out 18 and up.
      need    water  exactly 10.000  straight
      hazard  pond   exactly 20.000  straight

    Use anchor post with a tether of length 10.
    At full stretch, the puppy stops at least 8.000 short of pond.

    """
  with_tool(() => {
    expect run_fenced(lines) == CommandResult { stdout: expected }
  })
}

test "a gate on the far face of an open fence is measured the long way, unwarned" with scenarios {
  with_tool(() => {
    expect run_with("box fence 6,-8 7,8\nhazard gate 7,-2 7,2").stdout
      .ends_with("the puppy stops at least 10.000 short of gate.\n")

    // The README's two ways to draw it.
    too_near = "No length works: water takes 5, but gate rules out 4 and up."
    expect verdict_with("box fence 6,-8 7,8\nhazard gate 6,-2 6,2") == too_near
    expect verdict_with("box fence 6,-8 7,-2\nbox fence 6,2 7,8\nhazard gate 6,-2 6,2") == too_near
  })
}

test "a hazard that's too close to call counts against the tether" with scenarios {
  // The gate is 1000.0005 away, so 998 would in fact fall short of it.
  with_tool(() => {
    expect verdict_with("need shade 998,0\nhazard gate 1,1000")
      == "No length works: shade takes 998, but gate rules out 998 and up."
  })
}

test "a pond that follows a comment and a line separator still limits the tether" with scenarios {
  with_tool(() => {
    expect verdict_with("# the pond\u{2028}hazard pond 6,0")
      == "No length works: water takes 5, but pond rules out 4 and up."
  })
}

test "a pond whose corners are out of order doesn't get a tether that reaches it" with scenarios {
  with_tool(() => {
    expect verdict_with("hazard pond 6,-9 16,-9 16,9 6,9")
      == "No length works: water takes 5, but pond rules out 4 and up."
    expect run_with("hazard pond 6,-9 16,-9 6,9 16,9") == CommandResult {
      exit_code: 2,
      stderr: "tether: line 4: pond runs into itself: list its points in order around its edge\n",
    }
  })
}

test "input that can't be used exits with 2, and recommends nothing" with scenarios {
  with_tool(() => {
    expect run_with("hazard gate")
      == CommandResult { exit_code: 2, stderr: "tether: line 4: expected `hazard NAME X,Y ...`\n" }
    expect run_command("x")
      == CommandResult { exit_code: 2, stderr: "tether: \"x\": no such file or folder\n" }
    scenarios.write_file("binary", [u8(255)])
    expect run_command("binary")
      == CommandResult { exit_code: 2, stderr: "tether: the yard isn't UTF-8 text\n" }
    expect run_command("--help").stdout.contains("hazard NAME X,Y")
  })
}

test "a damaged yard is refused or answered in full" (position: u16, new_byte: u8?) with scenarios {
  var input = copy garden
  index = Int(position) % input.size
  if new_byte is some(byte) { input[index] = byte } else { input.truncate(index) }
  with_tool(() => {
    scenarios.write_file("damaged", input)
    outcome = run_command("damaged")
    if outcome.exit_code == 2 {
      expect outcome.stdout == "" and outcome.stderr != ""
    } else {
      expect outcome.exit_code == if outcome.stdout.contains("\nUse anchor ") { 0 } else { 1 }
      expect outcome.stdout.ends_with("\nNo tether works at any anchor.\n")
        == (outcome.exit_code == 1)
    }
  })
}

test "a reader that goes away ends the tool with 141" with scenarios {
  with_tool(() => {
    process = start_command("garden.yard")
    process.close_output()
    expect process.wait_for_exit(1m) == 141
  })
}

fn row_for(kind: Str, reading: survey.Reading) -> Row {
  name = reading.name
  far = reading.distance
    else return Row { kind, name, low: closed_off, high: closed_off, turns: [] }
  turns = far.path[1..].map(link => "{link.leg.from.x},{link.leg.from.y}")
  Row { kind, name, low: far.length.low, high: far.length.high, turns }
}

// Checks that the tables show what was measured, and that all of the advice follows from them.
fn checked_report(sketch: Sketch) -> Text {
  outcome = run_command("", input: sketch.file())
  sections = outcome.stdout.split_text("\n\n").list()
  expect sections.size == sketch.anchors.size + 1

  var opinions = List<Opinion>()
  for i, measured in survey.measure(Chart(yard.parse(sketch.file()))) {
    lines = sections[i].lines()
    expect lines[0] == "Anchor a{i} at {sketch.anchors[i].x},{sketch.anchors[i].y}"
    rows = lines[2..].map(line => Row.read(line))
    expect rows
      == measured.needs.map(need => row_for("need", need))
        + measured.hazards.map(hazard => row_for("hazard", hazard))

    opinion = second_opinion.judge("a{i}", rows, sketch.reach)
    expect lines[1] == "  {opinion.verdict}"
    opinions.push(opinion)
  }

  expect sections[sketch.anchors.size] == second_opinion.conclude(opinions)
  expect outcome.exit_code == if opinions.all(opinion => opinion.length is none) { 1 } else { 0 }
  outcome.stdout
}

test "each line of a random yard's report agrees with a second opinion" with scenarios {
  set_time_limit(120s)
  with_tool(() => {
    drawn = List.filled_by(
      1200,
      seed => sketches.draw(u64(seed), Style.all[seed % 4], 1 + seed % 3),
    )
      + List.filled_by(1200, seed => sketches.draw_safer(u64(seed), 1 + seed % 3))
      + List.filled_by(300, seed => sketches.draw_penned(u64(seed), 1 + seed % 3))
    reports = drawn.map(sketch => checked_report(sketch))

    // Each kind of sentence came up.
    phrases = [
      "is closed off",
      "can't get to any hazard",
      "and no hazard is listed",
      "wasn't checked against any",
      "this tether.\nCheck where h2",
      "short of h1.\nCheck where h0",
      "closed off from a2",
      "every length",
      "Only length",
      "Lengths 2 to",
      "No tether works",
      "Use anchor a2",
      "short of h2",
      " then ",
    ]
    expect phrases.filter(phrase => not reports.any(text => text.contains(phrase))) == []
  })
}
