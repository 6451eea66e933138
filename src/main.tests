// These tests run the real main on a simulated machine.
import server/scenarios { CommandResult, run_command, write_file }

fn with_tool(scene: fn()) {
  finds = "grave,style,count\nA,bit,30\nB,bit,30\nB,pot,30\nC,pot,30\n"
  scenarios.run(main, autostart: false, files: [("finds", finds)], scene)
}

fn refusal(message: Str) -> CommandResult {
  CommandResult { exit_code: 2, stderr: "seriate: {message}\n" }
}

test "a survey is ordered and charted" with scenarios {
  expected = """
    3 graves, 2 styles, 120 finds, 1 known relation

    Sequence 1: 3 graves
    Earliest first. Known relations favor this direction in 100% of resamples.

    #  grave  range          next   1  2
    1  C          1  |o  |  known  30  .
    2  B          2  | o |   100%  30 30
    3  A          3  |  o|          . 30

    Styles in the chart
      1  pot
      2  bit

    range  The positions that the grave takes in the middle 90% of resamples.
    next   How often it stays before the next grave. 50% is a toss-up. "known" means
           that relations order the two, and "open" that nothing does.

    """

  with_tool(() => {
    write_file("relations", "earlier,later\nC,B\n")
    expect run_command("finds relations") == CommandResult { stdout: expected }
  })
}

test "one resample doesn't make identical graves look firmly ordered" with scenarios {
  expected = """
    #  grave  range          next  1 2
    1  A          1  |o   |  100%  9 .
    2  C        2-3  | o- |  open  9 9
    3  B        2-3  | -o |  100%  9 9
    4  D          4  |   o|        . 9

    Barely supported
      1-4  with under 100 resamples, the ranges and percentages may be chance
      2-3  neighbors could easily change places

    """

  with_tool(() => {
    write_file("twins", "grave,style,count\nA,a,9\nB,a,9\nB,b,9\nC,a,9\nC,b,9\nD,b,9\n")
    expect run_command("twins --resamples 1").stdout.contains(expected)
  })
}

test "another seed gives other resamples, and the same one repeats them" with scenarios {
  with_tool(() => {
    write_file("poor", "grave,style\nA,a\nB,a\nB,b\nC,b\nC,c\nD,c\n")
    first = run_command("poor")
    expect run_command("poor --seed 1") == first
    second = run_command("poor --seed 2")
    expect second.exit_code == 0 and second.stdout != first.stdout
  })
}

test "a contradiction is reported, with exit code 1" with scenarios {
  stdout = """
    3 graves, 2 styles, 120 finds, 3 known relations

    Contradiction: these relations run in a circle
      line 2  A is earlier than B
      line 4  B is earlier than A

    Unplaced: 3 graves
      A  its known relations contradict each other
      B  its known relations contradict each other
      C  linked only to graves whose relations contradict each other

    """

  stderr = "seriate: some known relations contradict each other, so their graves are unplaced\n"
  with_tool(() => {
    write_file("relations", "earlier,later\nA,B\nB,C\nB,A\n")
    expect run_command("finds relations") == CommandResult { exit_code: 1, stdout, stderr }
  })
}

test "a name can't send control codes to the terminal" with scenarios {
  with_tool(() => {
    write_file("odd", "grave,style\nA\u{1b},x\u{1b}\nB,x\u{1b}\nC\u{1b},\n")
    write_file("relations", "earlier,later\nC\u{1b},{each("C", "D")}\u{1b}\n")
    run = run_command("odd relations")
    expect run.stderr.size > 0 and not (run.stdout + run.stderr).contains("\u{1b}")
  })
}

test "bad input is refused with its file and line" with scenarios {
  with_tool(() => {
    expect run_command("finds --resamples 0")
      == refusal("--resamples must be 1 to 100000 (see --help)")
    expect run_command("absent") == refusal("absent: no such file or folder")

    write_file("short", "grave,style,count\nA,bit,1\nB,bit\n")
    expect run_command("short")
      == refusal("short: line 3: a row has a different number of cells than the header")

    write_file("relations", "earlier,later\nA,\n")
    expect run_command("finds relations") == refusal("relations: line 2: a grave's name is missing")
  })
}

test "a mistyped number of resamples is refused" with scenarios {
  with_tool(() => {
    expect run_command("finds --resamples 9000000000000000000")
      == refusal("--resamples must be 1 to 100000 (see --help)")
  })
}

// The options are read first, so a count that's accepted gets as far as the missing file.
test "only 1 to 100000 resamples are accepted" (drawn: i128) with scenarios {
  count = each(drawn, drawn % 200_000, 0, 1, 100_000, 100_001, i128(1) << 63)
  with_tool(() => {
    expect run_command("absent --resamples={count}")
      == if 1 <= count <= 100_000 {
        refusal("absent: no such file or folder")
      } else {
        refusal("--resamples must be 1 to 100000 (see --help)")
      }
  })
}

test "the help gives the limit on resamples" with scenarios {
  with_tool(() => {
    expect run_command("--help").stdout.contains("(1 to 100000)")
  })
}
