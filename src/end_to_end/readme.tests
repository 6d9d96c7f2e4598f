// README.md's examples run as they're shown.
import server/scenarios { run_command, write_file }
import ../main { with_tool }
import ./valleys { example_files }

const readme: [u8] = embed "../../README.md"

test "the example prints what README.md shows" with scenarios {
  with_tool(() => {
    for (name, bytes) in example_files { write_file("example/{name}", bytes) }
    result = run_command("example")
    expect result.exit_code == 1 and readme.contains("```text\n{result.stdout}```")

    planned = run_command("example --plan 100,104,5590/40")
    plan = planned.stdout.trim_prefix("{result.stdout}\n")
    expect plan.starts_with("Channel plan:") and readme.contains("```text\n{plan}```")

    page = run_command("example --roof 'la granja' --plan 100,104,5590/40")
    expect page.exit_code == 1 and readme.contains("```text\n{page.stdout}```")
  })
}
