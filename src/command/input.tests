// Which yards the command accepts, and how it refuses the rest.
import server/scenarios { CommandResult, run_command }
import ../main { garden, run_with, verdict_with, with_tool }

test "a dash reads standard input, whose lines may end in CR LF" with scenarios {
  input = """
    reach 0
    box shed -9,-9 0,0
    box bin 0,0 1,1
    anchor post -1,1
    need water 1,-1
    hazard drain 4,1
    """
  expected = """
    Anchor post at -1,1
      Only length 4 works: water takes 4, and drain rules out 5 and up.
      need    water  exactly 4.000  by way of 1,1
      hazard  drain  exactly 5.000  straight

    Use anchor post with a tether of length 4.
    At full stretch, the puppy stops at least 1.000 short of drain.

    """
  with_tool(() => {
    expect run_command("-", input: "{input}\n".replace("\n", "\r\n"))
      == CommandResult { stdout: expected }
  })
}

test "a pond that follows a comment and a line separator still limits the tether" with scenarios {
  with_tool(() => {
    expect verdict_with("# the pond\u{2028}hazard pond 6,0")
      == "No length works: water takes 5, but pond rules out 4 and up."
  })
}

test "input that can't be used exits with 2, and recommends nothing" with scenarios {
  with_tool(() => {
    expect run_with("hazard gate")
      == CommandResult { exit_code: 2, stderr: "tether: line 4: expected `hazard NAME X,Y ...`\n" }
    expect run_command("x")
      == CommandResult { exit_code: 2, stderr: "tether: \"x\": no such file or folder\n" }
    scenarios.write_file("binary", [u8(255)])
    expect run_command("binary")
      == CommandResult { exit_code: 2, stderr: "tether: the yard isn't UTF-8 text\n" }
    expect run_command("--help").stdout.contains("hazard NAME X,Y")
  })
}

test "a bad obstacle is reported before a bad place, even one on an earlier line" with scenarios {
  input = "reach 2\nanchor post 1.5,0\nneed water 3,4\nbox fence 5,0 5,9\n"
  with_tool(() => {
    expect run_command("", input: input) == CommandResult {
      exit_code: 2,
      stderr: "tether: line 4: a box needs both width and depth, even if it's a thin fence\n",
    }
  })
}

test "a pond whose corners are out of order doesn't get a tether that reaches it" with scenarios {
  with_tool(() => {
    expect verdict_with("hazard pond 6,-9 16,-9 16,9 6,9")
      == "No length works: water takes 5, but pond rules out 4 and up."
    expect run_with("hazard pond 6,-9 16,-9 6,9 16,9") == CommandResult {
      exit_code: 2,
      stderr: "tether: line 4: pond runs into itself: list its points in order around its edge\n",
    }
  })
}

test "a gate that runs along the seam of a building's pieces is refused" with scenarios {
  building = each("box house 0,0 30,10", "box house 0,0 30,5\nbox porch 0,5 30,10")
  input = "reach 2\nanchor post 15,0\nneed water 15,-8\nhazard gate 0,5 30,5\n{building}\n"
  with_tool(() => {
    expect run_command("", input: input) == CommandResult {
      exit_code: 2,
      stderr: "tether: line 4: gate goes inside an obstacle: draw it only as far as the obstacle's edge\n",
    }
  })
}

test "a hazard may run along a face, past a seam's end and between corners" with scenarios {
  input = """
    reach 2
    box house 0,0 30,5
    box porch 0,5 30,10
    box bin 30,10 34,14
    anchor post 40,2
    need water 40,-2
    hazard steps 30,2 30,12
    """
  expected = """
    Anchor post at 40,2
      Lengths 4 to 7 work: water takes 4, and steps rules out 8 and up.
      need    water  exactly 4.000   straight
      hazard  steps  exactly 10.000  straight

    Use anchor post with a tether of length 4.
    At full stretch, the puppy stops at least 4.000 short of steps.

    """
  with_tool(() => {
    expect run_command("", input: input) == CommandResult { stdout: expected }
  })
}

test "a damaged yard is refused or answered in full" (position: u16, new_byte: u8?) with scenarios {
  var input = copy garden
  index = Int(position) % input.size
  if new_byte is some(byte) { input[index] = byte } else { input.truncate(index) }
  with_tool(() => {
    scenarios.write_file("damaged", input)
    outcome = run_command("damaged")
    if outcome.exit_code == 2 {
      expect outcome.stdout == "" and outcome.stderr != ""
    } else {
      expect outcome.exit_code == if outcome.stdout.contains("\nUse anchor ") { 0 } else { 1 }
      expect outcome.stdout.ends_with("\nNo tether works at any anchor.\n")
        == (outcome.exit_code == 1)
    }
  })
}
