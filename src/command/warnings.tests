// The warnings that end a recommendation.
import server/scenarios { CommandResult, run_command }
import ../main { closed_fence, run_fenced, run_with, with_tool }

test "a yard with no hazard line is told that none was checked" with scenarios {
  expected = """
    Anchor post at 0,0
      Lengths from 5 up work: water takes 5, and no hazard is listed.
      need  water  exactly 5.000  straight

    Use anchor post with a tether of length 5.
    No hazard is listed, so this tether wasn't checked against any.

    """
  with_tool(() => {
    expect run_with("# hazard pond 6,0\n") == CommandResult { stdout: expected }
  })
}

test "when no tether works, a missing hazard line isn't mentioned" with scenarios {
  expected = """
    Anchor lamp at 40,10
      No length works: water is closed off.
      need  water  closed off

    No tether works at any anchor.

    """
  with_tool(() => {
    expect run_fenced(["anchor lamp 40,10"]) == CommandResult { exit_code: 1, stdout: expected }
  })
}

test "a gate on the outer face of a closed fence is named after the advice" with scenarios {
  lines = ["anchor post 26,10", "hazard gate 31,8 31,12"]
  expected = """
    Anchor post at 26,10
      Lengths from 10 up work: water takes 10, and the puppy can't get to any hazard.
      need    water  exactly 10.000  straight
      hazard  gate   closed off

    Use anchor post with a tether of length 10.
    Check where gate is drawn: it's closed off from post, so it doesn't limit this tether.

    """
  with_tool(() => {
    expect run_fenced(lines) == CommandResult { stdout: expected }
  })
}

test "hazards that are closed off are named last, in the file's order" with scenarios {
  lines = [
    "anchor lamp 40,10",
    "anchor post 26,10",
    "hazard road 45,0 45,20",
    "hazard pond 2,8 6,8 6,12 2,12",
    "hazard gate 31,8 31,12",
  ]
  expected = """
    Anchor lamp at 40,10
      No length works: water is closed off.
      need    water  closed off
      hazard  road   exactly 5.000  straight
      hazard  pond   closed off
      hazard  gate   exactly 9.000  straight

    Anchor post at 26,10
      Lengths 10 to 17 work: water takes 10, and pond rules out 18 and up.
      need    water  exactly 10.000  straight
      hazard  road   closed off
      hazard  pond   exactly 20.000  straight
      hazard  gate   closed off

    Use anchor post with a tether of length 10.
    At full stretch, the puppy stops at least 8.000 short of pond.
    Check where road is drawn: it's closed off from post, so it doesn't limit this tether.
    Check where gate is drawn: it's closed off from post, so it doesn't limit this tether.

    """
  with_tool(() => {
    expect run_fenced(lines) == CommandResult { stdout: expected }
  })
}

test "a hazard that's closed off only from another anchor isn't named" with scenarios {
  lines = ["anchor lamp 40,10", "anchor post 26,10", "hazard pond 2,8 6,8 6,12 2,12"]
  expected = """
    Anchor lamp at 40,10
      No length works: water is closed off.
      need    water  closed off
      hazard  pond   closed off

    Anchor post at 26,10
      Lengths 10 to 17 work: water takes 10, and pond rules out 18 and up.
      need    water  exactly 10.000  straight
      hazard  pond   exactly 20.000  straight

    Use anchor post with a tether of length 10.
    At full stretch, the puppy stops at least 8.000 short of pond.

    """
  with_tool(() => {
    expect run_fenced(lines) == CommandResult { stdout: expected }
  })
}

test "a hazard that's closed off from the stake is named after the advice" with scenarios {
  input = """
    reach 2
    {closed_fence}
    lawn side 26,9 33,11
    lawn back 10,9 12,11
    need water 20,10
    hazard pond 2,8 6,8 6,12 2,12
    hazard gate 31,8 31,12
    """
  expected = """
    Lawn side, best spot 26,10
      Spots that work: 15 of 24.
      Lengths 6 to 17 work: water takes 6, and pond rules out 18 and up.
      need    water  exactly 6.000   straight
      hazard  pond   exactly 20.000  straight
      hazard  gate   closed off

    Lawn back, nearest miss 12,10
      Spots that work: 0 of 9.
      No length works: water takes 8, but pond rules out 4 and up.
      need    water  exactly 8.000  straight
      hazard  pond   exactly 6.000  straight
      hazard  gate   closed off

    Put a stake in side at 26,10, with a tether of length 6.
    At full stretch, the puppy stops at least 12.000 short of pond.
    Check where gate is drawn: it's closed off from the stake, so it doesn't limit this tether.

    """
  with_tool(() => {
    expect run_command("", input: input) == CommandResult { stdout: expected }
  })
}

test "when no tether works, a hazard that's closed off gets no closing line" with scenarios {
  lines = ["anchor post 26,10", "hazard gate 30,8 30,12", "hazard road 45,0 45,20"]
  expected = """
    Anchor post at 26,10
      No length works: water takes 10, but gate rules out 2 and up.
      need    water  exactly 10.000  straight
      hazard  gate   exactly 4.000   straight
      hazard  road   closed off

    No tether works at any anchor.

    """
  with_tool(() => {
    expect run_fenced(lines) == CommandResult { exit_code: 1, stdout: expected }
  })
}

test "a pond that's given by two corners is said to be taken as a line" with scenarios {
  input = "reach 2\nanchor post 22,-2\nneed water 22,-10\nhazard pond 0,0 20,20\n"
  expected = """
    Anchor post at 22,-2
      Lengths 8 to 14 work: water takes 8, and pond rules out 15 and up.
      need    water  exactly 8.000     straight
      hazard  pond   16.970 to 16.971  straight

    Use anchor post with a tether of length 8.
    At full stretch, the puppy stops at least 6.970 short of pond.
    Check pond: it's taken as a line, not an area. For an area, list every corner.

    """
  with_tool(() => {
    expect run_command("", input: input) == CommandResult { stdout: expected }
  })
}

test "a stake's advice can have every kind of warning, in order" with scenarios {
  input = """
    reach 2
    {closed_fence}
    lawn side 26,9 28,11
    need water 20,10
    hazard ditch 40,0 44,20
    hazard gate 0,8 0,12
    hazard pond 2,8 6,12
    sizes 50 5 25 30
    """
  expected = """
    Lawn side, best spot 26,10
      Spots that work: 9 of 9.
      Lengths 6 to 18 work: water takes 6, and pond rules out 19 and up.
      need    water  exactly 6.000     straight
      hazard  ditch  closed off
      hazard  gate   exactly 26.000    straight
      hazard  pond   20.099 to 20.100  straight

    Put a stake in side at 26,10, with a tether of length 6.
    No listed size fits here, so have the tether cut to length.
    Don't round up to 25: the puppy could get to pond.
    At full stretch, the puppy stops at least 12.099 short of pond.
    Check where ditch is drawn: it's closed off from the stake, so it doesn't limit this tether.
    Check ditch: it's taken as a line, not an area. For an area, list every corner.
    Check pond: it's taken as a line, not an area. For an area, list every corner.

    """
  with_tool(() => {
    expect run_command("", input: input) == CommandResult { stdout: expected }
  })
}
