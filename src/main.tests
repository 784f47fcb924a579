// These tests run the real main on a simulated machine.
import server/scenarios { CommandResult, run_command, start_command }

pub const garden: [u8] = embed "../examples/garden.yard"
pub const lawn_example: [u8] = embed "../examples/lawn.yard"

pub fn with_tool(scene: fn()) {
  scenarios.run(main, autostart: false, () => {
    scenarios.write_file("garden.yard", garden)
    scene()
  })
}

// Runs a yard with a post at 0,0 and water 5 away, and any other lines.
pub fn run_with(lines: Str) -> CommandResult {
  run_command("", input: "reach 2\nanchor post 0,0\nneed water 3,4\n{lines}")
}

// Its east side is from x = 30 to 31.
pub const closed_fence = """
  box fence -1,-1 31,0
  box fence -1,20 31,21
  box fence -1,0 0,20
  box fence 30,0 31,20
  """

// Runs a yard with water inside the closed fence, and any other lines.
pub fn run_fenced(lines: [Str]) -> CommandResult {
  run_command("", input: "reach 2\n{closed_fence}\nneed water 20,2\n{lines.join("\n")}\n")
}

fn verdict_with(lines: Str) -> Text { run_with(lines).stdout.lines()[1].trim() }

// What a report says of the anchors and the lawns, before its advice.
pub fn sections_of(report: Str) -> Text {
  parts = report.split_text("\n\n").list()
  parts[..parts.size - 1].map(section => "{section}\n\n").join("")
}

test "the garden's tether is tied at the porch" with scenarios {
  expected = """
    Anchor porch at 8,10
      Lengths 19 to 25 work: shade takes 19, and pond rules out 26 and up.
      need    water  4.472 to 4.473    straight
      need    shade  18.393 to 18.395  by way of 14,24
      hazard  gate   32.062 to 32.063  straight
      hazard  pond   27.228 to 27.230  by way of 20,18

    Anchor tree at 11,22
      Lengths 13 to 16 work: water takes 13, and pond rules out 17 and up.
      need    water  12.206 to 12.207  straight
      need    shade  6.767 to 6.769    by way of 14,24
      hazard  gate   31.076 to 31.077  by way of 14,18
      hazard  pond   18.165 to 18.167  by way of 14,24

    Anchor post at 27,20
      No length works: water takes 25, but pond rules out 6 and up.
      need    water  24.351 to 24.352  straight
      need    shade  11.224 to 11.226  by way of 20,24
      hazard  gate   13.601 to 13.602  straight
      hazard  pond   7.905 to 7.906    straight

    Use anchor porch with a tether of length 19.
    At full stretch, the puppy stops at least 6.228 short of pond.

    """
  with_tool(() => {
    expect run_command("garden.yard") == CommandResult { stdout: expected }
  })
}

test "each anchor says which lengths work, and what limits them" with scenarios {
  with_tool(() => {
    expect verdict_with("hazard gate 9,0")
      == "Lengths 5 to 6 work: water takes 5, and gate rules out 7 and up."
    expect verdict_with("hazard gate 9,0\nhazard pond 0,-8")
      == "Only length 5 works: water takes 5, and pond rules out 6 and up."
    expect verdict_with("hazard gate 3,0")
      == "No length works: water takes 5, but gate rules out every length."
    expect verdict_with("") == "Lengths from 5 up work: water takes 5, and no hazard is listed."
    expect verdict_with("box n -1,1 1,2\nbox s -1,-2 1,-1\nbox w -2,-1 -1,1\nbox e 1,-1 2,1")
      == "No length works: water is closed off."
  })
}

test "a path that grazes corners on both sides is still straight" with scenarios {
  input = "reach 0\nanchor a 0,0\nneed b 9,0\nbox shed 1,0 3,2\nbox bin 5,-2 7,0\n"
  expected = """
    Anchor a at 0,0
      Lengths from 9 up work: b takes 9, and no hazard is listed.
      need  b  exactly 9.000  straight

    Use anchor a with a tether of length 9.
    No hazard is listed, so this tether wasn't checked against any.

    """
  with_tool(() => {
    expect run_command("", input: input) == CommandResult { stdout: expected }
  })
}

test "only the corners where a path changes direction are listed" with scenarios {
  input = """
    reach 1
    anchor post 0,0
    box shed 1,0 3,2
    box bin 5,-2 7,0
    box tub 8,0 10,3
    need water 13,4
    need shade 7,-1
    hazard gate 20,-3 20,3
    """
  expected = """
    Anchor post at 0,0
      Lengths 14 to 18 work: water takes 14, and gate rules out 19 and up.
      need    water  13.929 to 13.931  by way of 3,0 then 8,3
      need    shade  exactly 8.000     by way of 7,0
      hazard  gate   exactly 20.000    straight

    Use anchor post with a tether of length 14.
    At full stretch, the puppy stops at least 5.000 short of gate.

    """
  with_tool(() => {
    expect run_command("", input: input) == CommandResult { stdout: expected }
  })
}

test "when no tether works, it says so and exits with 1" with scenarios {
  expected = """
    Anchor post at 0,0
      No length works: water takes 5, but gate rules out 5 and up.
      need    water  exactly 5.000  straight
      hazard  gate   exactly 7.000  straight

    No tether works at any anchor.

    """
  with_tool(() => {
    expect run_with("hazard gate 7,0") == CommandResult { exit_code: 1, stdout: expected }
  })
}

test "a gate on the far face of an open fence is measured the long way, unwarned" with scenarios {
  with_tool(() => {
    expect run_with("box fence 6,-8 7,8\nhazard gate 7,-2 7,2").stdout
      .ends_with("the puppy stops at least 10.000 short of gate.\n")

    // The README's two ways to draw it.
    too_near = "No length works: water takes 5, but gate rules out 4 and up."
    expect verdict_with("box fence 6,-8 7,8\nhazard gate 6,-2 6,2") == too_near
    expect verdict_with("box fence 6,-8 7,-2\nbox fence 6,2 7,8\nhazard gate 6,-2 6,2") == too_near
  })
}

test "a hazard that's too close to call counts against the tether" with scenarios {
  // The gate is 1000.0005 away, so 998 would in fact fall short of it.
  with_tool(() => {
    expect verdict_with("need shade 998,0\nhazard gate 1,1000")
      == "No length works: shade takes 998, but gate rules out 998 and up."
  })
}

test "a pond that follows a comment and a line separator still limits the tether" with scenarios {
  with_tool(() => {
    expect verdict_with("# the pond\u{2028}hazard pond 6,0")
      == "No length works: water takes 5, but pond rules out 4 and up."
  })
}

test "a pond whose corners are out of order doesn't get a tether that reaches it" with scenarios {
  with_tool(() => {
    expect verdict_with("hazard pond 6,-9 16,-9 16,9 6,9")
      == "No length works: water takes 5, but pond rules out 4 and up."
    expect run_with("hazard pond 6,-9 16,-9 6,9 16,9") == CommandResult {
      exit_code: 2,
      stderr: "tether: line 4: pond runs into itself: list its points in order around its edge\n",
    }
  })
}

test "a gate that runs along the seam of a building's pieces is refused" with scenarios {
  building = each("box house 0,0 30,10", "box house 0,0 30,5\nbox porch 0,5 30,10")
  input = "reach 2\nanchor post 15,0\nneed water 15,-8\nhazard gate 0,5 30,5\n{building}\n"
  with_tool(() => {
    expect run_command("", input: input) == CommandResult {
      exit_code: 2,
      stderr: "tether: line 4: gate goes inside an obstacle: draw it only as far as the obstacle's edge\n",
    }
  })
}

test "a hazard may run along a face, past a seam's end and between corners" with scenarios {
  input = """
    reach 2
    box house 0,0 30,5
    box porch 0,5 30,10
    box bin 30,10 34,14
    anchor post 40,2
    need water 40,-2
    hazard steps 30,2 30,12
    """
  expected = """
    Anchor post at 40,2
      Lengths 4 to 7 work: water takes 4, and steps rules out 8 and up.
      need    water  exactly 4.000   straight
      hazard  steps  exactly 10.000  straight

    Use anchor post with a tether of length 4.
    At full stretch, the puppy stops at least 4.000 short of steps.

    """
  with_tool(() => {
    expect run_command("", input: input) == CommandResult { stdout: expected }
  })
}

test "a hairline gap between a fence and a slanted wall is a way through" with scenarios {
  input = """
    reach 0
    polygon wall 0,0 10,0 13,10 3,10
    box fence 12,4 30,5
    anchor post 15,2
    need water 15,7
    """
  expected = """
    Anchor post at 15,2
      Lengths from 9 up work: water takes 9, and no hazard is listed.
      need  water  8.210 to 8.212  by way of 12,4 then 12,5

    Use anchor post with a tether of length 9.
    No hazard is listed, so this tether wasn't checked against any.

    """
  with_tool(() => {
    scenarios.write_file("side.yard", input)
    expect run_command("side.yard") == CommandResult { stdout: expected }
  })
}

test "a lawn with one need gets a stake beside it, and a tether of 1" with scenarios {
  input = """
    reach 2
    lawn grass 0,0 20,10
    need water 4,2
    hazard gate 20,3 20,7
    """
  expected = """
    Lawn grass, best spot 3,2
      Spots that work: 116 of 231.
      Lengths 1 to 15 work: water takes 1, and gate rules out 16 and up.
      need    water  exactly 1.000     straight
      hazard  gate   17.029 to 17.030  straight

    Put a stake in grass at 3,2, with a tether of length 1.
    At full stretch, the puppy stops at least 14.029 short of gate.

    """
  with_tool(() => {
    expect run_command("", input: input) == CommandResult { stdout: expected }
  })
}

test "a size fits though it leaves the puppy only a hair short of a hazard" with scenarios {
  input = """
    reach 2
    anchor post 0,0
    need water 3,4
    hazard drain 32,1
    sizes 30
    """
  expected = """
    Anchor post at 0,0
      Lengths 5 to 30 work: water takes 5, and drain rules out 31 and up.
      need    water  exactly 5.000     straight
      hazard  drain  32.015 to 32.016  straight

    Use anchor post with a tether of length 30.
    At full stretch, the puppy stops at least 0.015 short of drain.

    """
  with_tool(() => {
    expect run_command("", input: input) == CommandResult { stdout: expected }
  })
}

test "no tether is offered if the only length is too close to call" with scenarios {
  input = """
    reach 2
    anchor post 0,0
    need water 998,0
    hazard gate 1,1000
    """
  expected = """
    Anchor post at 0,0
      No length works: water takes 998, but gate rules out 998 and up.
      need    water  exactly 998.000       straight
      hazard  gate   1000.000 to 1000.001  straight

    No tether works at any anchor.

    """
  with_tool(() => {
    expect run_command("", input: input) == CommandResult { exit_code: 1, stdout: expected }
  })
}

test "a dash reads standard input, whose lines may end in CR LF" with scenarios {
  input = """
    reach 0
    box shed -9,-9 0,0
    box bin 0,0 1,1
    anchor post -1,1
    need water 1,-1
    hazard drain 4,1
    """
  expected = """
    Anchor post at -1,1
      Only length 4 works: water takes 4, and drain rules out 5 and up.
      need    water  exactly 4.000  by way of 1,1
      hazard  drain  exactly 5.000  straight

    Use anchor post with a tether of length 4.
    At full stretch, the puppy stops at least 1.000 short of drain.

    """
  with_tool(() => {
    expect run_command("-", input: "{input}\n".replace("\n", "\r\n"))
      == CommandResult { stdout: expected }
  })
}

test "of two anchors that tie, the earlier is used" with scenarios {
  input = """
    reach 1
    anchor west -3,0
    anchor east 3,0
    need water 0,0
    hazard road -9,9 9,9
    """
  expected = """
    Anchor west at -3,0
      Lengths 3 to 7 work: water takes 3, and road rules out 8 and up.
      need    water  exactly 3.000  straight
      hazard  road   exactly 9.000  straight

    Anchor east at 3,0
      Lengths 3 to 7 work: water takes 3, and road rules out 8 and up.
      need    water  exactly 3.000  straight
      hazard  road   exactly 9.000  straight

    Use anchor west with a tether of length 3.
    At full stretch, the puppy stops at least 5.000 short of road.

    """
  with_tool(() => {
    expect run_command("", input: input) == CommandResult { stdout: expected }
  })
}

test "a pond that's traced one way and then back is hollow" with scenarios {
  input = """
    reach 1
    anchor post 10,10
    need water 10,12
    hazard pond 0,0 20,0 20,20 0,20 0,0 0,20 20,20 20,0
    """
  expected = """
    Anchor post at 10,10
      Lengths 2 to 8 work: water takes 2, and pond rules out 9 and up.
      need    water  exactly 2.000   straight
      hazard  pond   exactly 10.000  straight

    Use anchor post with a tether of length 2.
    At full stretch, the puppy stops at least 7.000 short of pond.

    """
  with_tool(() => {
    expect run_command("", input: input) == CommandResult { stdout: expected }
  })
}

test "a bad obstacle is reported before a bad place, even one on an earlier line" with scenarios {
  input = "reach 2\nanchor post 1.5,0\nneed water 3,4\nbox fence 5,0 5,9\n"
  with_tool(() => {
    expect run_command("", input: input) == CommandResult {
      exit_code: 2,
      stderr: "tether: line 4: a box needs both width and depth, even if it's a thin fence\n",
    }
  })
}

test "input that can't be used exits with 2, and recommends nothing" with scenarios {
  with_tool(() => {
    expect run_with("hazard gate")
      == CommandResult { exit_code: 2, stderr: "tether: line 4: expected `hazard NAME X,Y ...`\n" }
    expect run_command("x")
      == CommandResult { exit_code: 2, stderr: "tether: \"x\": no such file or folder\n" }
    scenarios.write_file("binary", [u8(255)])
    expect run_command("binary")
      == CommandResult { exit_code: 2, stderr: "tether: the yard isn't UTF-8 text\n" }
    expect run_command("--help").stdout.contains("hazard NAME X,Y")
  })
}

test "a damaged yard is refused or answered in full" (position: u16, new_byte: u8?) with scenarios {
  var input = copy garden
  index = Int(position) % input.size
  if new_byte is some(byte) { input[index] = byte } else { input.truncate(index) }
  with_tool(() => {
    scenarios.write_file("damaged", input)
    outcome = run_command("damaged")
    if outcome.exit_code == 2 {
      expect outcome.stdout == "" and outcome.stderr != ""
    } else {
      expect outcome.exit_code == if outcome.stdout.contains("\nUse anchor ") { 0 } else { 1 }
      expect outcome.stdout.ends_with("\nNo tether works at any anchor.\n")
        == (outcome.exit_code == 1)
    }
  })
}

test "a reader that goes away ends the tool with 141" with scenarios {
  with_tool(() => {
    process = start_command("garden.yard")
    process.close_output()
    expect process.wait_for_exit(1m) == 141
  })
}
