// These tests run the real main on a simulated machine. So do those in the main_*.tests files,
// which each take one subject, and share the helpers here.
import server/scenarios { CommandResult, run_command, write_file }

pub fn with_tool(scene: fn()) {
  finds = "grave,style,count\nA,bit,30\nB,bit,30\nB,pot,30\nC,pot,30\n"
  scenarios.run(main, autostart: false, files: [("finds", finds)], scene)
}

// A semicolon also ends a row of `finds`, and a space one of `relations`.
pub fn run_on(finds: Str, relations: Str = "", options: Str = "") -> CommandResult {
  write_file("finds", finds.replace(";", "\n"))
  write_file("relations", "earlier,later\n" + relations.replace(" ", "\n"))
  run_command("finds relations {options}")
}

pub const legend = """
  range  The positions that the grave takes in the middle 90% of resamples.
  next   How often it stays before the next grave. 50% is a toss-up. "known" means
         that relations order the two, and "open" that nothing does.
  """

pub const phase_legend =
  legend + "\nphase  The grave's phase, and in brackets those that it could be in."

pub const unlinked_note =
  "Nothing links one sequence to another, so their numbers say nothing about age."

pub fn refusal(message: Str) -> CommandResult {
  CommandResult { exit_code: 2, stderr: "seriate: {message}\n" }
}

test "a survey is ordered and charted" with scenarios {
  expected = """
    3 graves, 2 styles, 120 finds, 1 known relation

    Sequence 1: 3 graves
    Earliest first. Known relations favor this direction in 100% of resamples.

    #  grave  range          next   1  2
    1  C          1  |o  |  known  30  .
    2  B          2  | o |   100%  30 30
    3  A          3  |  o|          . 30

    Styles in the chart
      1  pot
      2  bit

    {legend}

    """

  with_tool(() => {
    write_file("relations", "earlier,later\nC,B\n")
    expect run_command("finds relations") == CommandResult { stdout: expected }
  })
}

test "one resample doesn't make identical graves look firmly ordered" with scenarios {
  expected = """
    #  grave  range          next  1 2
    1  A          1  |o   |  100%  9 .
    2  C        2-3  | o- |  open  9 9
    3  B        2-3  | -o |  100%  9 9
    4  D          4  |   o|        . 9

    Barely supported
      1-4  with under 100 resamples, the ranges and percentages may be chance
      2-3  neighbors could easily change places

    """

  with_tool(() => {
    write_file("twins", "grave,style,count\nA,a,9\nB,a,9\nB,b,9\nC,a,9\nC,b,9\nD,b,9\n")
    expect run_command("twins --resamples 1").stdout.contains(expected)
  })
}

test "another seed gives other resamples, and the same one repeats them" with scenarios {
  with_tool(() => {
    write_file("poor", "grave,style\nA,a\nB,a\nB,b\nC,b\nC,c\nD,c\n")
    first = run_command("poor")
    expect run_command("poor --seed 1") == first
    second = run_command("poor --seed 2")
    expect second.exit_code == 0 and second.stdout != first.stdout
  })
}

test "a name can't send control codes to the terminal" with scenarios {
  with_tool(() => {
    write_file("odd", "grave,style\nA\u{1b},x\u{1b}\nB,x\u{1b}\nC\u{1b},\n")
    write_file("relations", "earlier,later\nC\u{1b},{each("C", "D")}\u{1b}\n")
    run = run_command("odd relations")
    expect run.stderr.size > 0 and not (run.stdout + run.stderr).contains("\u{1b}")
  })
}

test "nor can a style that marks a phase" with scenarios {
  with_tool(() => {
    write_file("odd", "grave,style\nA,x\u{1b}\nB,x\u{1b}\nC,y\nD,y\n")
    write_file("relations", "earlier,later\nA,B\nB,C\nC,D\n")
    report = run_command("odd relations --phases 2").stdout
    expect report.contains("marked by x\u{fffd}\n") and not report.contains("\u{1b}")
  })
}
