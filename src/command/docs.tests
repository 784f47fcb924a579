// The examples in README.md and the help run as they're shown.
import server/scenarios { run_command }
import ../main { garden, lawn_example, sections_of, with_tool }

const readme: [u8] = embed "../../README.md"
const small_example: [u8] = embed "../../examples/small.yard"

fn indented(text: Str) -> Text {
  text.lines().map(line => if line.is_empty() { "\n" } else { "    {line}\n" }).join("")
}

test "the README's first yard runs as shown" with scenarios {
  with_tool(() => {
    scenarios.write_file("small.yard", small_example)
    report = indented(run_command("small.yard").stdout)
    expect readme.contains("\n\n{indented(small_example.utf8_lossy())}\nBuild the program")
    expect readme.contains("tmp/tether examples/small.yard\n\nIt prints:\n\n{report}\nThe advice")
  })
}

test "the README's garden runs as shown" with scenarios {
  with_tool(() => {
    expect readme.contains("This is examples/garden.yard:\n\n{indented(garden.utf8_lossy())}\n")
    expect readme.contains("\n\n{indented(run_command("garden.yard").stdout)}\nEach distance")
  })
}

test "the README's sizes run as shown, and the help has the line" with scenarios {
  line = each("sizes 10 15 20 30", "sizes 10 15 30")
  with_tool(() => {
    report = run_command("", input: "{garden.utf8_lossy()}{line}").stdout
    ending = report.trim_prefix(sections_of(report))
    expect readme.contains("With `{line}`, the garden gets:\n\n{indented(ending)}\n")
    expect run_command("--help").stdout.contains("sizes LENGTH ...")
  })
}

test "the README's lawn runs as shown" with scenarios {
  with_tool(() => {
    scenarios.write_file("lawn.yard", lawn_example)
    shown = "{indented(lawn_example.utf8_lossy())}\n`tmp/tether examples/lawn.yard` prints:\n\n"
      + "{indented(run_command("lawn.yard").stdout)}\nA lawn's"
    expect readme.contains(shown)
  })
}

test "the help's lawn runs as shown" with scenarios {
  with_tool(() => {
    help = run_command("--help").stdout
    expect help.contains("lawn NAME X,Y X,Y")
    (_, some(rest)) = help.cut_text("this yard:\n\n") else panic("the help has an example")
    [example, _, advice, ..] = rest.split_text("\n\n").list() else panic("it has its advice")
    expect run_command("", input: example).stdout.ends_with("\n\n{advice}\n")
  })
}
