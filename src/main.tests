// Runs the real main on a simulated machine. The tests in src/command/ share these helpers.
import server/scenarios { CommandResult, run_command, start_command }

pub const garden: [u8] = embed "../examples/garden.yard"
pub const lawn_example: [u8] = embed "../examples/lawn.yard"

pub fn with_tool(scene: fn()) {
  scenarios.run(main, autostart: false, () => {
    scenarios.write_file("garden.yard", garden)
    scene()
  })
}

// Runs a yard with a post at 0,0 and water 5 away, and any other lines.
pub fn run_with(lines: Str) -> CommandResult {
  run_command("", input: "reach 2\nanchor post 0,0\nneed water 3,4\n{lines}")
}

// Its east side is from x = 30 to 31.
pub const closed_fence = """
  box fence -1,-1 31,0
  box fence -1,20 31,21
  box fence -1,0 0,20
  box fence 30,0 31,20
  """

// Runs a yard with water inside the closed fence, and any other lines.
pub fn run_fenced(lines: [Str]) -> CommandResult {
  run_command("", input: "reach 2\n{closed_fence}\nneed water 20,2\n{lines.join("\n")}\n")
}

pub fn verdict_with(lines: Str) -> Text { run_with(lines).stdout.lines()[1].trim() }

// What a report says of the anchors and the lawns, before its advice.
pub fn sections_of(report: Str) -> Text {
  parts = report.split_text("\n\n").list()
  parts[..parts.size - 1].map(section => "{section}\n\n").join("")
}

test "a reader that goes away ends the tool with 141" with scenarios {
  with_tool(() => {
    process = start_command("garden.yard")
    process.close_output()
    expect process.wait_for_exit(1m) == 141
  })
}
