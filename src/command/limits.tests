// Answers that can mislead a family, but are meant to stay as they are.
import server/scenarios { CommandResult, run_command }
import ../main { run_with, verdict_with, with_tool }

test "a gate on the far face of an open fence is measured the long way, unwarned" with scenarios {
  with_tool(() => {
    expect run_with("box fence 6,-8 7,8\nhazard gate 7,-2 7,2").stdout
      .ends_with("the puppy stops at least 10.000 short of gate.\n")

    // The README's two ways to draw it.
    too_near = "No length works: water takes 5, but gate rules out 4 and up."
    expect verdict_with("box fence 6,-8 7,8\nhazard gate 6,-2 6,2") == too_near
    expect verdict_with("box fence 6,-8 7,-2\nbox fence 6,2 7,8\nhazard gate 6,-2 6,2") == too_near
  })
}

test "a hairline gap between a fence and a slanted wall is a way through" with scenarios {
  input = """
    reach 0
    polygon wall 0,0 10,0 13,10 3,10
    box fence 12,4 30,5
    anchor post 15,2
    need water 15,7
    """
  expected = """
    Anchor post at 15,2
      Lengths from 9 up work: water takes 9, and no hazard is listed.
      need  water  8.210 to 8.212  by way of 12,4 then 12,5

    Use anchor post with a tether of length 9.
    No hazard is listed, so this tether wasn't checked against any.

    """
  with_tool(() => {
    scenarios.write_file("side.yard", input)
    expect run_command("side.yard") == CommandResult { stdout: expected }
  })
}

test "a pond that's traced one way and then back is hollow" with scenarios {
  input = """
    reach 1
    anchor post 10,10
    need water 10,12
    hazard pond 0,0 20,0 20,20 0,20 0,0 0,20 20,20 20,0
    """
  expected = """
    Anchor post at 10,10
      Lengths 2 to 8 work: water takes 2, and pond rules out 9 and up.
      need    water  exactly 2.000   straight
      hazard  pond   exactly 10.000  straight

    Use anchor post with a tether of length 2.
    At full stretch, the puppy stops at least 7.000 short of pond.

    """
  with_tool(() => {
    expect run_command("", input: input) == CommandResult { stdout: expected }
  })
}

test "a size fits though it leaves the puppy only a hair short of a hazard" with scenarios {
  input = """
    reach 2
    anchor post 0,0
    need water 3,4
    hazard drain 32,1
    sizes 30
    """
  expected = """
    Anchor post at 0,0
      Lengths 5 to 30 work: water takes 5, and drain rules out 31 and up.
      need    water  exactly 5.000     straight
      hazard  drain  32.015 to 32.016  straight

    Use anchor post with a tether of length 30.
    At full stretch, the puppy stops at least 0.015 short of drain.

    """
  with_tool(() => {
    expect run_command("", input: input) == CommandResult { stdout: expected }
  })
}

test "a lawn with one need gets a stake beside it, and a tether of 1" with scenarios {
  input = """
    reach 2
    lawn grass 0,0 20,10
    need water 4,2
    hazard gate 20,3 20,7
    """
  expected = """
    Lawn grass, best spot 3,2
      Spots that work: 116 of 231.
      Lengths 1 to 15 work: water takes 1, and gate rules out 16 and up.
      need    water  exactly 1.000     straight
      hazard  gate   17.029 to 17.030  straight

    Put a stake in grass at 3,2, with a tether of length 1.
    At full stretch, the puppy stops at least 14.029 short of gate.

    """
  with_tool(() => {
    expect run_command("", input: input) == CommandResult { stdout: expected }
  })
}
