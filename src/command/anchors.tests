// What the command says of each anchor, and which one it uses.
import server/scenarios { CommandResult, run_command }
import ../main { run_with, verdict_with, with_tool }

test "the garden's tether is tied at the porch" with scenarios {
  expected = """
    Anchor porch at 8,10
      Lengths 19 to 25 work: shade takes 19, and pond rules out 26 and up.
      need    water  4.472 to 4.473    straight
      need    shade  18.393 to 18.395  by way of 14,24
      hazard  gate   32.062 to 32.063  straight
      hazard  pond   27.228 to 27.230  by way of 20,18

    Anchor tree at 11,22
      Lengths 13 to 16 work: water takes 13, and pond rules out 17 and up.
      need    water  12.206 to 12.207  straight
      need    shade  6.767 to 6.769    by way of 14,24
      hazard  gate   31.076 to 31.077  by way of 14,18
      hazard  pond   18.165 to 18.167  by way of 14,24

    Anchor post at 27,20
      No length works: water takes 25, but pond rules out 6 and up.
      need    water  24.351 to 24.352  straight
      need    shade  11.224 to 11.226  by way of 20,24
      hazard  gate   13.601 to 13.602  straight
      hazard  pond   7.905 to 7.906    straight

    Use anchor porch with a tether of length 19.
    At full stretch, the puppy stops at least 6.228 short of pond.

    """
  with_tool(() => {
    expect run_command("garden.yard") == CommandResult { stdout: expected }
  })
}

test "each anchor says which lengths work, and what limits them" with scenarios {
  with_tool(() => {
    expect verdict_with("hazard gate 9,0")
      == "Lengths 5 to 6 work: water takes 5, and gate rules out 7 and up."
    expect verdict_with("hazard gate 9,0\nhazard pond 0,-8")
      == "Only length 5 works: water takes 5, and pond rules out 6 and up."
    expect verdict_with("hazard gate 3,0")
      == "No length works: water takes 5, but gate rules out every length."
    expect verdict_with("") == "Lengths from 5 up work: water takes 5, and no hazard is listed."
    expect verdict_with("box n -1,1 1,2\nbox s -1,-2 1,-1\nbox w -2,-1 -1,1\nbox e 1,-1 2,1")
      == "No length works: water is closed off."
  })
}

test "of two anchors that tie, the earlier is used" with scenarios {
  input = """
    reach 1
    anchor west -3,0
    anchor east 3,0
    need water 0,0
    hazard road -9,9 9,9
    """
  expected = """
    Anchor west at -3,0
      Lengths 3 to 7 work: water takes 3, and road rules out 8 and up.
      need    water  exactly 3.000  straight
      hazard  road   exactly 9.000  straight

    Anchor east at 3,0
      Lengths 3 to 7 work: water takes 3, and road rules out 8 and up.
      need    water  exactly 3.000  straight
      hazard  road   exactly 9.000  straight

    Use anchor west with a tether of length 3.
    At full stretch, the puppy stops at least 5.000 short of road.

    """
  with_tool(() => {
    expect run_command("", input: input) == CommandResult { stdout: expected }
  })
}

test "when no tether works, it says so and exits with 1" with scenarios {
  expected = """
    Anchor post at 0,0
      No length works: water takes 5, but gate rules out 5 and up.
      need    water  exactly 5.000  straight
      hazard  gate   exactly 7.000  straight

    No tether works at any anchor.

    """
  with_tool(() => {
    expect run_with("hazard gate 7,0") == CommandResult { exit_code: 1, stdout: expected }
  })
}

test "a hazard that's too close to call counts against the tether" with scenarios {
  // The gate is 1000.0005 away, so 998 would in fact fall short of it.
  with_tool(() => {
    expect verdict_with("need shade 998,0\nhazard gate 1,1000")
      == "No length works: shade takes 998, but gate rules out 998 and up."
  })
}

test "no tether is offered if the only length is too close to call" with scenarios {
  input = """
    reach 2
    anchor post 0,0
    need water 998,0
    hazard gate 1,1000
    """
  expected = """
    Anchor post at 0,0
      No length works: water takes 998, but gate rules out 998 and up.
      need    water  exactly 998.000       straight
      hazard  gate   1000.000 to 1000.001  straight

    No tether works at any anchor.

    """
  with_tool(() => {
    expect run_command("", input: input) == CommandResult { exit_code: 1, stdout: expected }
  })
}

test "a path that grazes corners on both sides is still straight" with scenarios {
  input = "reach 0\nanchor a 0,0\nneed b 9,0\nbox shed 1,0 3,2\nbox bin 5,-2 7,0\n"
  expected = """
    Anchor a at 0,0
      Lengths from 9 up work: b takes 9, and no hazard is listed.
      need  b  exactly 9.000  straight

    Use anchor a with a tether of length 9.
    No hazard is listed, so this tether wasn't checked against any.

    """
  with_tool(() => {
    expect run_command("", input: input) == CommandResult { stdout: expected }
  })
}

test "only the corners where a path changes direction are listed" with scenarios {
  input = """
    reach 1
    anchor post 0,0
    box shed 1,0 3,2
    box bin 5,-2 7,0
    box tub 8,0 10,3
    need water 13,4
    need shade 7,-1
    hazard gate 20,-3 20,3
    """
  expected = """
    Anchor post at 0,0
      Lengths 14 to 18 work: water takes 14, and gate rules out 19 and up.
      need    water  13.929 to 13.931  by way of 3,0 then 8,3
      need    shade  exactly 8.000     by way of 7,0
      hazard  gate   exactly 20.000    straight

    Use anchor post with a tether of length 14.
    At full stretch, the puppy stops at least 5.000 short of gate.

    """
  with_tool(() => {
    expect run_command("", input: input) == CommandResult { stdout: expected }
  })
}
