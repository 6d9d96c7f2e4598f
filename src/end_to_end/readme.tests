// README.md's examples run as they're shown.
import server/scenarios { run_command, write_file }
import ../main { with_tool }
import ./valleys { example_files }

const readme: [u8] = embed "../../README.md"

test "the example prints what README.md shows" with scenarios {
  with_tool(() => {
    for (name, bytes) in example_files { write_file("example/{name}", bytes) }
    result = run_command("example")
    expect result.exit_code == 1 and readme.contains("```text\n{result.stdout}```")

    planned = run_command("example --plan 100,104,5590/40")
    plan = planned.stdout.trim_prefix("{result.stdout}\n")
    expect plan.starts_with("Channel plan:") and readme.contains("```text\n{plan}```")

    page = run_command("example --roof 'la granja' --plan 100,104,5590/40")
    expect page.exit_code == 1 and readme.contains("```text\n{page.stdout}```")
  })
}

test "the roof's file that README.md shows can stand in for the example's" with scenarios {
  blocks = readme.utf8_lossy().split_text("```text\n").map(rest => Text(rest.cut_text("```").0))
  shown =
    blocks.first_where(block => block.starts_with("roof: Can Puig")) else panic("a roof's file")
  with_tool(() => {
    for (name, bytes) in example_files { write_file("example/{name}", bytes) }
    before = run_command("example")
    write_file("example/can-puig.roof", shown)
    expect run_command("example") == before
  })
}
