// These tests run the real main on a simulated machine.
import server/scenarios { CommandResult, run_command, write_file }

fn with_tool(scene: fn()) {
  finds = "grave,style,count\nA,bit,30\nB,bit,30\nB,pot,30\nC,pot,30\n"
  scenarios.run(main, autostart: false, files: [("finds", finds)], scene)
}

fn refusal(message: Str) -> CommandResult {
  CommandResult { exit_code: 2, stderr: "seriate: {message}\n" }
}

test "a survey is read" with scenarios {
  with_tool(() => {
    expect run_command("finds") == CommandResult { stdout: "3 graves, 120 finds\n" }
  })
}

test "bad input is refused with its file and line" with scenarios {
  with_tool(() => {
    expect run_command("absent") == refusal("absent: no such file or folder")

    write_file("short", "grave,style,count\nA,bit,1\nB,bit\n")
    expect run_command("short")
      == refusal("short: line 3: a row has a different number of cells than the header")

    write_file("relations", "earlier,later\nA,\n")
    expect run_command("finds relations") == refusal("relations: line 2: a grave's name is missing")
  })
}
