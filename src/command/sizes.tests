// What the command does with a `sizes` line.
import server/scenarios { CommandResult, run_command }
import ../main { garden, lawn_example, run_fenced, run_with, sections_of, with_tool }

test "the garden's tether is rounded up to a listed size" with scenarios {
  ending = """
    Use anchor porch with a tether of length 20.
    At full stretch, the puppy stops at least 5.228 short of pond.

    """
  with_tool(() => {
    expect run_command("", input: "{garden.utf8_lossy()}sizes 10 15 20 30\n")
      == CommandResult { stdout: sections_of(run_command("garden.yard").stdout) + ending }
  })
}

test "a stake's tether is rounded up too, even with no hazard" with scenarios {
  input = """
    reach 2
    lawn grass 6,2 0,-2
    need water 0,0
    need shade 5,0
    sizes 1000000 6 1 10
    """
  expected = """
    Lawn grass, best spot 2,0
      Spots that work: 35 of 35.
      Lengths from 3 up work: shade takes 3, and no hazard is listed.
      need  water  exactly 2.000  straight
      need  shade  exactly 3.000  straight

    Put a stake in grass at 2,0, with a tether of length 6.
    No hazard is listed, so this tether wasn't checked against any.

    """
  with_tool(() => {
    expect run_command("", input: input) == CommandResult { stdout: expected }
  })
}

test "a report doesn't change if its length is a listed size" with scenarios {
  input = lawn_example.utf8_lossy()
  with_tool(() => {
    expect run_command("", input: "sizes 15 6 10 10\n{input}")
      == CommandResult { stdout: run_command("", input: input).stdout }
  })
}

test "when the sizes are all too short, that's said before the other lines" with scenarios {
  lines = [
    "anchor post 26,10",
    "hazard pond 2,8 6,8 6,12 2,12",
    "hazard gate 31,8 31,12",
    "sizes 6 9",
  ]
  expected = """
    Anchor post at 26,10
      Lengths 10 to 17 work: water takes 10, and pond rules out 18 and up.
      need    water  exactly 10.000  straight
      hazard  pond   exactly 20.000  straight
      hazard  gate   closed off

    Use anchor post with a tether of length 10.
    No listed size fits here, so have the tether cut to length.
    At full stretch, the puppy stops at least 8.000 short of pond.
    Check where gate is drawn: it's closed off from post, so it doesn't limit this tether.

    """
  with_tool(() => {
    expect run_fenced(lines) == CommandResult { stdout: expected }
  })
}

test "the garden's tether isn't rounded up to a size that gets to the pond" with scenarios {
  // The porch rules out 26 and up. 15 would work, but only at the tree.
  (sizes, risky) = each(("26", 26), ("10 15 30", 30))
  ending = """
    Use anchor porch with a tether of length 19.
    No listed size fits here, so have the tether cut to length.
    Don't round up to {risky}: the puppy could get to pond.
    At full stretch, the puppy stops at least 6.228 short of pond.

    """
  with_tool(() => {
    expect run_command("", input: "{garden.utf8_lossy()}sizes {sizes}\n")
      == CommandResult { stdout: sections_of(run_command("garden.yard").stdout) + ending }
  })
}

test "a size on which the puppy would just touch a hazard is warned against" with scenarios {
  expected = """
    Anchor post at 0,0
      Lengths 5 to 9 work: water takes 5, and gate rules out 10 and up.
      need    water  exactly 5.000   straight
      hazard  gate   exactly 12.000  straight

    Use anchor post with a tether of length 5.
    No listed size fits here, so have the tether cut to length.
    Don't round up to 10: the puppy could get to gate.
    At full stretch, the puppy stops at least 5.000 short of gate.

    """
  with_tool(() => {
    expect run_with("hazard gate 12,-2 12,2\nsizes 10 4\n") == CommandResult { stdout: expected }
  })
}

test "when no tether works, the sizes aren't mentioned" with scenarios {
  input = "reach 2\nanchor post 0,0\nneed water 6,8\nhazard drain 5,0\nsizes 6 8\n"
  expected = """
    Anchor post at 0,0
      No length works: water takes 10, but drain rules out 3 and up.
      need    water  exactly 10.000  straight
      hazard  drain  exactly 5.000   straight

    No tether works at any anchor.

    """
  with_tool(() => {
    expect run_command("", input: input) == CommandResult { exit_code: 1, stdout: expected }
  })
}

test "a bad sizes line is refused by its number" with scenarios {
  (lines, message) = each(
    ("sizes 10 15\nsizes 20\n", "line 5: the sizes were already given"),
    ("sizes 10 0\n", "line 4: sizes have to be whole numbers from 1 to 1000000, and `0` isn't"),
    ("sizes\n", "line 4: expected `sizes LENGTH ...`"),
  )
  with_tool(() => {
    expect run_with(lines) == CommandResult { exit_code: 2, stderr: "tether: {message}\n" }
  })
}
