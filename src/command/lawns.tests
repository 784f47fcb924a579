// What the command says of lawns, and where it puts a stake.
import server/scenarios { CommandResult, run_command }
import ../main { closed_fence, lawn_example, run_with, with_tool }

test "a lawn gets a stake where the only anchor fails" with scenarios {
  input = lawn_example.utf8_lossy()
  expected = """
    Anchor post at 27,20
      No length works: water takes 25, but pond rules out 6 and up.
      need    water  24.351 to 24.352  straight
      need    shade  11.224 to 11.226  by way of 20,24
      hazard  gate   13.601 to 13.602  straight
      hazard  pond   7.905 to 7.906    straight

    Lawn grass, best spot 8,21
      Spots that work: 337 of 1041.
      Lengths 10 to 19 work: shade takes 10, and pond rules out 20 and up.
      need    water  9.848 to 9.849    straight
      need    shade  9.870 to 9.872    by way of 14,24
      hazard  gate   32.784 to 32.786  by way of 14,18
      hazard  pond   21.268 to 21.270  by way of 14,24

    Put a stake in grass at 8,21, with a tether of length 10.
    At full stretch, the puppy stops at least 9.268 short of pond.

    """
  with_tool(() => {
    expect run_command("", input: input) == CommandResult { stdout: expected }
  })
}

test "a yard can have a lawn and no anchor, or hazard" with scenarios {
  input = """
    reach 2
    lawn grass 6,2 0,-2
    need water 0,0
    need shade 5,0
    """
  expected = """
    Lawn grass, best spot 2,0
      Spots that work: 35 of 35.
      Lengths from 3 up work: shade takes 3, and no hazard is listed.
      need  water  exactly 2.000  straight
      need  shade  exactly 3.000  straight

    Put a stake in grass at 2,0, with a tether of length 3.
    No hazard is listed, so this tether wasn't checked against any.

    """
  with_tool(() => {
    expect run_command("", input: input) == CommandResult { stdout: expected }
  })
}

test "when no spot works, each lawn shows its nearest miss, if it has one" with scenarios {
  input = """
    reach 2
    {closed_fence}
    lawn verge 33,0 35,4
    lawn grass 22,8 28,12
    need water 20,10
    need shade 29,2
    hazard gate 30,8 30,12
    """
  expected = """
    Lawn verge, where no spot can get to every need
      Spots that work: 0 of 15.

    Lawn grass, nearest miss 24,8
      Spots that work: 0 of 35.
      No length works: shade takes 8, but gate rules out 4 and up.
      need    water  4.472 to 4.473  straight
      need    shade  7.810 to 7.811  straight
      hazard  gate   exactly 6.000   straight

    No tether works at any anchor or on any lawn.

    """
  with_tool(() => {
    expect run_command("", input: input) == CommandResult { exit_code: 1, stdout: expected }
  })
}

test "a point that's buried, or where obstacles touch, isn't a spot" with scenarios {
  input = """
    reach 0
    box shed 0,0 4,4
    box bin 4,4 6,6
    lawn corner 3,3 5,5
    need water 7,0
    hazard drain 2,5
    """
  expected = """
    Lawn corner, best spot 5,3
      Spots that work: 3 of 6.
      Lengths 4 to 7 work: water takes 4, and drain rules out 8 and up.
      need    water  3.605 to 3.606  straight
      hazard  drain  7.650 to 7.652  by way of 6,4 then 6,6 then 4,6

    Put a stake in corner at 5,3, with a tether of length 4.
    At full stretch, the puppy stops at least 3.650 short of drain.

    """
  with_tool(() => {
    expect run_command("", input: input) == CommandResult { stdout: expected }
  })
}

test "an anchor beats a lawn on a full tie, though it's listed later" with scenarios {
  input = """
    reach 1
    lawn strip -6,0 -3,0
    lawn patch 9,0 9,0
    anchor post -3,0
    need water 0,0
    hazard gate 10,-2 10,2
    """
  expected = """
    Anchor post at -3,0
      Lengths 3 to 11 work: water takes 3, and gate rules out 12 and up.
      need    water  exactly 3.000   straight
      hazard  gate   exactly 13.000  straight

    Lawn strip, best spot -3,0
      Spots that work: 4 of 4.
      Lengths 3 to 11 work: water takes 3, and gate rules out 12 and up.
      need    water  exactly 3.000   straight
      hazard  gate   exactly 13.000  straight

    Lawn patch, nearest miss 9,0
      Spots that work: 0 of 1.
      No length works: water takes 9, but gate rules out every length.
      need    water  exactly 9.000  straight
      hazard  gate   exactly 1.000  straight

    Use anchor post with a tether of length 3.
    At full stretch, the puppy stops at least 9.000 short of gate.

    """
  with_tool(() => {
    expect run_command("", input: input) == CommandResult { stdout: expected }
  })
}

test "an earlier lawn beats a later one on a full tie, but not if it has less room" with scenarios {
  with_tool(() => {
    lawns = "lawn far 30,30 30,30\nlawn east 4,4 4,4\nlawn west 2,4 2,4"
    expect run_with(lawns).stdout.contains("\nPut a stake in east at 4,4, with")

    // Between picks even a hair counts. East leaves 901.000, and west 901.002.
    expect run_with("{lawns}\nhazard drain 4,-900").stdout.contains("\nPut a stake in west at 2,4,")
  })
}

test "a lawn with no spot, or too many points, is refused by its line and name" with scenarios {
  buried = "reach 2\nbox house 0,0 30,10\nanchor porch 8,10\nlawn grass 2,2 8,8\nneed water 4,12\n"
  too_large = "reach 2\nlawn front 0,0 999,499\nlawn back 0,500 999,1000\nneed water 4,12\n"
  with_tool(() => {
    expect run_command("", input: buried) == CommandResult {
      exit_code: 2,
      stderr: "tether: line 4: grass has no spot for a stake: obstacles take up all of its points\n",
    }

    expect run_command("", input: too_large) == CommandResult {
      exit_code: 2,
      stderr: "tether: line 3: back takes the lawns past 1,000,000 points in all: "
        + "give less ground, or use a larger unit\n",
    }
  })
}
