// These tests run the real main on a simulated machine.
import server/scenarios { CommandResult, run_command, start_command, write_file }

const small = """
  aisles 01-02
  levels A-B
  pattern W-\{aisle}-\{bay:2}-\{level}
  rack aisle 01 bays 1-3
  rack aisle 02 side left bays 1-3
  missing aisle 01 bay 2 level B
  tunnel bay 3 level A
  """

fn with_tool(scene: fn()) {
  scenarios.run(main, autostart: false, files: [("layout", small)], scene)
}

fn refusal(exit_code: Int, message: Str) -> CommandResult {
  CommandResult { exit_code, stderr: "racklabels: {message}\n" }
}

test "list prints every location in walking order" with scenarios {
  expected = """
    sequence  location   check  aisle  side   bay  level
    1         W-01-01-A  73     01     left   1    A
    2         W-01-01-B  56     01     left   1    B
    3         W-01-02-A  61     01     right  2    A
    4         W-01-03-B  45     01     left   3    B
    5         W-02-03-B  72     02     left   3    B
    6         W-02-01-A  22     02     left   1    A
    7         W-02-01-B  16     02     left   1    B

    """
  with_tool(() => {
    expect run_command("list layout") == CommandResult { stdout: expected }
  })
}

test "a mistake exits with 1, and a file that can't be read with 2" with scenarios {
  with_tool(() => {
    write_file("bad", "{small}\nmissing bay 9")
    expect run_command("list bad") == refusal(1, "bad:8: there's no rack there")
    write_file("empty", "")
    expect run_command("list empty") == refusal(1, "empty: there's no 'aisles' line")
    expect run_command("list absent") == refusal(2, "absent: no such file or folder")
    expect run_command("--help").stdout.contains("usage")
  })
}

test "a reader that goes away ends the tool with 141" with scenarios {
  with_tool(() => {
    process = start_command("list layout")
    process.close_output()
    expect process.wait_for_exit(1m) == 141
  })
}
