// These tests run the real main on a simulated machine.
import server/scenarios { CommandResult, run_command, write_file }
import ./samples

fn with_tool(scene: fn()) {
  finds = "grave,style,count\nA,bit,30\nB,bit,30\nB,pot,30\nC,pot,30\n"
  scenarios.run(main, autostart: false, files: [("finds", finds)], scene)
}

// A semicolon also ends a row of `finds`, and a space one of `relations`.
fn run_on(finds: Str, relations: Str = "", options: Str = "") -> CommandResult {
  write_file("finds", finds.replace(";", "\n"))
  write_file("relations", "earlier,later\n" + relations.replace(" ", "\n"))
  run_command("finds relations {options}")
}

const legend = """
  range  The positions that the grave takes in the middle 90% of resamples.
  next   How often it stays before the next grave. 50% is a toss-up. "known" means
         that relations order the two, and "open" that nothing does.
  """

const phase_legend =
  legend + "\nphase  The grave's phase, and in brackets those that it could be in."

const unlinked_note =
  "Nothing links one sequence to another, so their numbers say nothing about age."

fn refusal(message: Str) -> CommandResult {
  CommandResult { exit_code: 2, stderr: "seriate: {message}\n" }
}

test "a survey is ordered and charted" with scenarios {
  expected = """
    3 graves, 2 styles, 120 finds, 1 known relation

    Sequence 1: 3 graves
    Earliest first. Known relations favor this direction in 100% of resamples.

    #  grave  range          next   1  2
    1  C          1  |o  |  known  30  .
    2  B          2  | o |   100%  30 30
    3  A          3  |  o|          . 30

    Styles in the chart
      1  pot
      2  bit

    {legend}

    """

  with_tool(() => {
    write_file("relations", "earlier,later\nC,B\n")
    expect run_command("finds relations") == CommandResult { stdout: expected }
  })
}

test "one resample doesn't make identical graves look firmly ordered" with scenarios {
  expected = """
    #  grave  range          next  1 2
    1  A          1  |o   |  100%  9 .
    2  C        2-3  | o- |  open  9 9
    3  B        2-3  | -o |  100%  9 9
    4  D          4  |   o|        . 9

    Barely supported
      1-4  with under 100 resamples, the ranges and percentages may be chance
      2-3  neighbors could easily change places

    """

  with_tool(() => {
    write_file("twins", "grave,style,count\nA,a,9\nB,a,9\nB,b,9\nC,a,9\nC,b,9\nD,b,9\n")
    expect run_command("twins --resamples 1").stdout.contains(expected)
  })
}

test "another seed gives other resamples, and the same one repeats them" with scenarios {
  with_tool(() => {
    write_file("poor", "grave,style\nA,a\nB,a\nB,b\nC,b\nC,c\nD,c\n")
    first = run_command("poor")
    expect run_command("poor --seed 1") == first
    second = run_command("poor --seed 2")
    expect second.exit_code == 0 and second.stdout != first.stdout
  })
}

test "a contradiction is reported, with exit code 1" with scenarios {
  stdout = """
    3 graves, 2 styles, 120 finds, 3 known relations

    Contradiction: these relations run in a circle
      line 2  A is earlier than B
      line 4  B is earlier than A

    Unplaced: 3 graves
      A  its known relations contradict each other
      B  its known relations contradict each other
      C  linked only to graves whose relations contradict each other

    """

  stderr = "seriate: some known relations contradict each other, so their graves are unplaced\n"
  with_tool(() => {
    write_file("relations", "earlier,later\nA,B\nB,C\nB,A\n")
    expect run_command("finds relations") == CommandResult { exit_code: 1, stdout, stderr }
  })
}

test "a name can't send control codes to the terminal" with scenarios {
  with_tool(() => {
    write_file("odd", "grave,style\nA\u{1b},x\u{1b}\nB,x\u{1b}\nC\u{1b},\n")
    write_file("relations", "earlier,later\nC\u{1b},{each("C", "D")}\u{1b}\n")
    run = run_command("odd relations")
    expect run.stderr.size > 0 and not (run.stdout + run.stderr).contains("\u{1b}")
  })
}

test "nor can a style that marks a phase" with scenarios {
  with_tool(() => {
    write_file("odd", "grave,style\nA,x\u{1b}\nB,x\u{1b}\nC,y\nD,y\n")
    write_file("relations", "earlier,later\nA,B\nB,C\nC,D\n")
    report = run_command("odd relations --phases 2").stdout
    expect report.contains("marked by x\u{fffd}\n") and not report.contains("\u{1b}")
  })
}

test "bad input is refused with its file and line" with scenarios {
  with_tool(() => {
    expect run_command("finds --resamples 0")
      == refusal("--resamples must be 1 to 100000 (see --help)")
    expect run_command("absent") == refusal("absent: no such file or folder")

    write_file("short", "grave,style,count\nA,bit,1\nB,bit\n")
    expect run_command("short")
      == refusal("short: line 3: a row has a different number of cells than the header")

    write_file("relations", "earlier,later\nA,\n")
    expect run_command("finds relations") == refusal("relations: line 2: a grave's name is missing")
  })
}

test "a mistyped number of resamples is refused" with scenarios {
  with_tool(() => {
    expect run_command("finds --resamples 9000000000000000000")
      == refusal("--resamples must be 1 to 100000 (see --help)")
  })
}

// The options are read first, so a count that's accepted gets as far as the missing file.
fn expect_limits(option: Str, least: Int, most: Int, drawn: i128) {
  count = each(drawn, drawn % (2 * most), least - 1, least, most, most + 1, i128(1) << 63)
  expect run_command("absent {option}={count}")
    == if least <= count <= most {
      refusal("absent: no such file or folder")
    } else {
      refusal("{option} must be {least} to {most} (see --help)")
    }
}

test "only 1 to 100000 resamples are accepted" (drawn: i128) with scenarios {
  with_tool(() => expect_limits("--resamples", 1, 100_000, drawn))
}

test "only 2 to 26 phases are accepted" (drawn: i128) with scenarios {
  with_tool(() => expect_limits("--phases", 2, 26, drawn))
}

test "only a minimum of 1 to 1000 finds is accepted" (drawn: i128) with scenarios {
  with_tool(() => expect_limits("--min-finds", 1, 1000, drawn))
}

test "the help gives each option's limits" with scenarios {
  limits = each("(1 to 100000)", "(2 to 26)", "(1 to 1000)")
  with_tool(() => { expect run_command("--help").stdout.contains(limits) })
}

// The report of a run that succeeds, as far as the key to the styles.
fn above_key(run: CommandResult) -> Text {
  expect run.exit_code == 0
  run.stdout.cut_text("\nStyles in the chart").0
}

test "an offshoot is charted and listed with its sequence" with scenarios {
  expected = """
    12 graves, 15 styles, 19,702 finds, 3 known relations

    Sequence 1: 12 graves
    Earliest first. Known relations favor this direction in 100% of resamples.

     #  grave  range                   next    1   2   3   4   5   6   7   8   9  10  11  12  13  14  15
     1  G01        1  |o           |   100%  200 400 600 400 200   .   .   .   .   .   .   .   .   .   .
     2  G02        2  | o          |   100%    . 200 400 600 400 200   .   .   .   .   .   .   .   .   .
     3  G03        3  |  o         |   100%    .   . 200 400 600 400 200   .   .   .   .   .   .   .   .
     4  G04        4  |   o        |   100%    .   .   . 200 400 600 400 200   .   .   .   .   .   .   .
     5  G05        5  |    o       |   100%    .   .   .   . 200 400 600 400 200   .   .   .   .   .   .
     6  G06        6  |     o      |   100%    .   .   .   .   . 200 400 600 400 200   .   .   .   .   .
     7  G07        7  |      o     |   100%    .   .   .   .   .   . 200 400 600 400 200   .   .   .   .
     8  G08        8  |       o    |   100%    .   .   .   .   .   .   . 200 400 600 400 200   .   .   .
     9  G09        9  |        o   |   100%    .   .   .   .   .   .   .   . 200 400 600 400 200   .   .
    10  G10       10  |         o  |  known    .   .   .   .   .   .   .   .   . 200 400 600 400 200   .
    11  X      11-12  |          o-|   open    .   .   .   .   .   1   .   .   .   .   .   .   .   . 900
    12  Y      11-12  |          -o|           .   .   .   .   .   .   1   .   .   .   .   .   .   . 800

    Barely supported
      11-12  neighbors could easily change places
      11-12  an offshoot, tied to the rest by only 2 finds

    """

  finds = samples.clear_rows(10, 40) + "X,x,900;X,s6,1;Y,x,800;Y,s7,1"
  with_tool(() => {
    expect above_key(run_on(finds, "G01,G10 G10,X G10,Y")) == expected
  })
}

test "a tie of 10 finds, on a fifth of the graves, is an offshoot's" with scenarios {
  expected = """
    10 graves, 13 styles, 16,210 finds, 3 known relations

    Sequence 1: 10 graves
    Earliest first. Known relations favor this direction in 100% of resamples.

     #  grave  range                 next    1   2   3   4   5   6   7   8   9  10  11  12  13
     1  X        1-2  |o-        |   open  900   .   .   .   .   .   5   .   .   .   .   .   .
     2  Y        1-2  |-o        |  known  900   .   .   .   .   .   5   .   .   .   .   .   .
     3  G01        3  |  o       |   100%    . 200 400 600 400 200   .   .   .   .   .   .   .
     4  G02        4  |   o      |   100%    .   . 200 400 600 400 200   .   .   .   .   .   .
     5  G03        5  |    o     |   100%    .   .   . 200 400 600 400 200   .   .   .   .   .
     6  G04        6  |     o    |   100%    .   .   .   . 200 400 600 400 200   .   .   .   .
     7  G05        7  |      o   |   100%    .   .   .   .   . 200 400 600 400 200   .   .   .
     8  G06        8  |       o  |   100%    .   .   .   .   .   . 200 400 600 400 200   .   .
     9  G07        9  |        o |   100%    .   .   .   .   .   .   . 200 400 600 400 200   .
    10  G08       10  |         o|           .   .   .   .   .   .   .   . 200 400 600 400 200

    Barely supported
      1-2  neighbors could easily change places
      1-2  an offshoot, tied to the rest by only 10 finds

    """

  finds = samples.clear_rows(8, 40) + "X,x,900;X,s6,5;Y,x,900;Y,s6,5"
  with_tool(() => {
    expect above_key(run_on(finds, "G01,G08 X,G01 Y,G01")) == expected
  })
}

test "offshoots are listed after the weak gaps, from the top down" with scenarios {
  expected = """
    14 graves, 16 styles, 21,304 finds, 5 known relations

    Sequence 1: 14 graves
    Earliest first. Known relations favor this direction in 100% of resamples.

     #  grave  range                     next    1   2   3   4   5   6   7   8   9  10  11  12  13  14  15  16
     1  V        1-2  |o-            |   open  900   .   .   .   .   .   2   .   .   .   .   .   .   .   .   .
     2  W        1-2  |-o            |  known  700   .   .   .   .   .   1   .   .   .   .   .   .   .   .   .
     3  G01        3  |  o           |   100%    . 200 400 600 400 200   .   .   .   .   .   .   .   .   .   .
     4  G02        4  |   o          |   100%    .   . 200 400 600 400 200   .   .   .   .   .   .   .   .   .
     5  G03        5  |    o         |   100%    .   .   . 200 400 600 400 200   .   .   .   .   .   .   .   .
     6  G04        6  |     o        |   100%    .   .   .   . 200 400 600 400 200   .   .   .   .   .   .   .
     7  G05        7  |      o       |   100%    .   .   .   .   . 200 400 600 400 200   .   .   .   .   .   .
     8  G06        8  |       o      |   100%    .   .   .   .   .   . 200 400 600 400 200   .   .   .   .   .
     9  G07        9  |        o     |   100%    .   .   .   .   .   .   . 200 400 600 400 200   .   .   .   .
    10  G08       10  |         o    |   100%    .   .   .   .   .   .   .   . 200 400 600 400 200   .   .   .
    11  G09       11  |          o   |   100%    .   .   .   .   .   .   .   .   . 200 400 600 400 200   .   .
    12  G10       12  |           o  |  known    .   .   .   .   .   .   .   .   .   . 200 400 600 400 200   .
    13  X      13-14  |            o-|   open    .   .   .   .   .   .   .   .   1   .   .   .   .   .   . 900
    14  Y      13-14  |            -o|           .   .   .   .   .   .   .   .   .   .   .   .   .   .   . 800

    Barely supported
      1-2    neighbors could easily change places
      13-14  neighbors could easily change places
      1-2    an offshoot, tied to the rest by only 3 finds
      13-14  an offshoot, tied to the rest by only 1 find

    """

  finds = samples.clear_rows(10, 40) + "V,v,900;V,s6,2;W,v,700;W,s6,1;X,x,900;X,s8,1;Y,x,800"
  with_tool(() => {
    expect above_key(run_on(finds, "G01,G10 V,G01 W,G01 G10,X G10,Y")) == expected
  })
}

test "a tie of 11 finds isn't an offshoot's" with scenarios {
  expected = """
    10 graves, 13 styles, 16,061 finds, 3 known relations

    Sequence 1: 10 graves
    Earliest first. Known relations favor this direction in 100% of resamples.

     #  grave  range                 next    1   2   3   4   5   6   7   8   9  10  11  12  13
     1  G01        1  |o         |   100%  200 400 600 400 200   .   .   .   .   .   .   .   .
     2  G02        2  | o        |   100%    . 200 400 600 400 200   .   .   .   .   .   .   .
     3  G03        3  |  o       |   100%    .   . 200 400 600 400 200   .   .   .   .   .   .
     4  G04        4  |   o      |   100%    .   .   . 200 400 600 400 200   .   .   .   .   .
     5  G05        5  |    o     |   100%    .   .   .   . 200 400 600 400 200   .   .   .   .
     6  G06        6  |     o    |   100%    .   .   .   .   . 200 400 600 400 200   .   .   .
     7  G07        7  |      o   |   100%    .   .   .   .   .   . 200 400 600 400 200   .   .
     8  G08        8  |       o  |  known    .   .   .   .   .   .   . 200 400 600 400 200   .
     9  X          9  |        o |  known    .   .   .   .   .   .   .   .   .   .   5   . 750
    10  Y         10  |         o|           .   .   .   .   .   .   .   .   .   .   6   . 900

    """

  finds = samples.clear_rows(8, 40) + "X,x,750;X,s11,5;Y,x,900;Y,s11,6"
  with_tool(() => {
    expect above_key(run_on(finds, "G01,G08 G08,X X,Y")) == expected
  })
}

test "nor are two graves of nine an offshoot" with scenarios {
  expected = """
    9 graves, 12 styles, 14,404 finds, 3 known relations

    Sequence 1: 9 graves
    Earliest first. Known relations favor this direction in 100% of resamples.

    #  grave  range                next    1   2   3   4   5   6   7   8   9  10  11  12
    1  G01        1  |o        |   100%  200 400 600 400 200   .   .   .   .   .   .   .
    2  G02        2  | o       |   100%    . 200 400 600 400 200   .   .   .   .   .   .
    3  G03        3  |  o      |   100%    .   . 200 400 600 400 200   .   .   .   .   .
    4  G04        4  |   o     |   100%    .   .   . 200 400 600 400 200   .   .   .   .
    5  G05        5  |    o    |   100%    .   .   .   . 200 400 600 400 200   .   .   .
    6  G06        6  |     o   |   100%    .   .   .   .   . 200 400 600 400 200   .   .
    7  G07        7  |      o  |  known    .   .   .   .   .   . 200 400 600 400 200   .
    8  X          8  |       o |  known    .   .   .   .   .   .   .   .   .   2   . 900
    9  Y          9  |        o|           .   .   .   .   .   .   .   .   .   2   . 900

    """

  finds = samples.clear_rows(7, 40) + "X,x,900;X,s10,2;Y,x,900;Y,s10,2"
  with_tool(() => {
    expect above_key(run_on(finds, "G01,G07 G07,X X,Y")) == expected
  })
}

test "with no relations, an offshoot ranges over the whole sequence" with scenarios {
  with_tool(() => {
    write_file("odd", samples.clear_rows(12, 1) + "X,x,40\nX,s6,1\nY,x,40\nY,s7,1\n")
    report = run_command("odd").stdout
    expect report.contains(" 1  X       1-14  |o-------------|  open ")
    expect report.contains(" 2  Y       1-14  |-o------------|  open ")
    expect report.contains("  1-2  an offshoot, tied to the rest by only 2 finds\n\n")
  })
}

test "a sequence is divided into phases" with scenarios {
  expected = """
    9 graves, 7 styles, 11,405 finds, 1 known relation

    Sequence 1: 9 graves
    Earliest first. Known relations favor this direction in 100% of resamples.

    #  grave  phase  range               next    1   2   3 4   5   6   7
    1  K1     1a         1  |o        |  100%  900 300   . .   .   .   .
    2  K2     1a         2  | o       |  100%  500 700 100 .   .   .   .
    3  K3     1b         3  |  o      |  100%    . 200 900 . 200   .   .
    4  K4     1b         4  |   o     |  100%    .   . 800 . 500   .   .
    5  K5     1b         5  |    o    |  100%    .   . 400 5 900   .   .
    6  K6     1b         6  |     o   |  100%    .   . 100 . 900 200   .
    7  K7     1c         7  |      o  |  100%    .   .   . . 200 900 300
    8  K8     1c         8  |       o |  100%    .   .   . .   . 600 700
    9  K9     1c         9  |        o|          .   .   . .   . 200 900

    Phases
      1a  1-2  2 of 2 firm  marked by bone cheekpiece, cord pot
      1b  3-6  4 of 4 firm  marked by red beaker, bronze bit
      1c  7-9  3 of 3 firm  marked by stirrup, iron bit

    Styles in the chart
      1  bone cheekpiece
      2  cord pot
      3  bronze bit
      4  gold foil
      5  red beaker
      6  iron bit
      7  stirrup

    {phase_legend}

    """

  finds = """
    grave,style,count
    K1,bone cheekpiece,900;K1,cord pot,300;K2,bone cheekpiece,500;K2,cord pot,700
    K2,bronze bit,100;K3,cord pot,200;K3,bronze bit,900;K3,red beaker,200;K4,bronze bit,800
    K4,red beaker,500;K5,bronze bit,400;K5,red beaker,900;K5,gold foil,5;K6,bronze bit,100
    K6,red beaker,900;K6,iron bit,200;K7,red beaker,200;K7,iron bit,900;K7,stirrup,300
    K8,iron bit,600;K8,stirrup,700;K9,iron bit,200;K9,stirrup,900
    """
  with_tool(() => {
    run = run_on(finds, "K1,K9", "--phases 3")
    expect run.stdout == expected and run.exit_code == 0
  })
}

test "equal sums go to the earlier cut, and phases are named though the direction is unknown"
    with scenarios {
  expected = """
    5 graves, 9 styles, 9,000 finds, 0 known relations

    Sequence 1: 5 graves
    Direction unknown: no known relation says which end of the styles is earlier.

    #  grave  phase  range           next    1   2   3   4   5   6   7   8   9
    1  G01    1a         1  |o    |  100%  200 400 600 400 200   .   .   .   .
    2  G02    1a         2  | o   |  100%    . 200 400 600 400 200   .   .   .
    3  G03    1b         3  |  o  |  100%    .   . 200 400 600 400 200   .   .
    4  G04    1b         4  |   o |  100%    .   .   . 200 400 600 400 200   .
    5  G05    1b         5  |    o|          .   .   .   . 200 400 600 400 200

    Phases
      1a  1-2  2 of 2 firm  marked by s3, s2
      1b  3-5  3 of 3 firm  marked by s6, s5, s7, s8

    Styles in the chart
      1  s1
      2  s2
      3  s3
      4  s4
      5  s5
      6  s6
      7  s7
      8  s8
      9  s9

    {phase_legend}

    """

  finds = samples.clear_rows(5, 40)
  with_tool(() => {
    run = run_on(finds, "", "--phases 2")
    expect run.stdout == expected and run.exit_code == 0
  })
}

test "a sequence gets as many phases as it allows, which may be none" with scenarios {
  expected = """
    11 graves, 12 styles, 12,609 finds, 3 known relations

    Sequence 1: 8 graves
    Earliest first. Known relations favor this direction in 100% of resamples.

    #  grave  phase  range               next    1   2   3   4   5   6   7   8   9  10
    1  G01    1a         1  |o       |   100%  200 400 600 400 200   .   .   .   .   .
    2  G02    1a         2  | o      |   100%    . 200 400 600 400 200   .   .   .   .
    3  G03b   1b       3-4  |  o-    |   open    .   . 200 400 600 400 200   .   .   .
    4  G03    1b       3-4  |  -o    |   100%    .   . 200 400 600 400 200   .   .   .
    5  G04    1b         5  |    o   |   100%    .   .   . 200 400 600 400 200   .   .
    6  G05    1c         6  |     o  |  known    .   .   .   . 200 400 600 400 200   .
    7  E      1c         7  |      o |  known    .   .   .   .   .   .   .   .   .   .
    8  G06    1c         8  |       o|           .   .   .   .   . 200 400 600 400 200

    Phases
      1a  1-2  2 of 2 firm  marked by s3, s2
      1b  3-5  3 of 3 firm  marked by s5
      1c  6-8  3 of 3 firm  marked by s8, s9

    Barely supported
      3-4  neighbors could easily change places

    Styles in the chart
      1   s1
      2   s2
      3   s3
      4   s4
      5   s5
      6   s6
      7   s7
      8   s8
      9   s9
      10  s10

    Sequence 2: 2 graves
    In no order: these graves are linked, but no finds or relations rank them.

    #  grave  range        next  1
    1  T1       1-2  |o-|  open  3
    2  T2       1-2  |-o|        5

    No phases: nothing divides this sequence.

    Barely supported
      1-2  neighbors could easily change places

    Styles in the chart
      1  cup

    Unplaced: 1 grave
      U  shares no style, and has no known relation

    {phase_legend}

    {unlinked_note}

    """

  finds = samples.clear_rows(6, 40) + """
    G03b,s3,200;G03b,s4,400;G03b,s5,600;G03b,s6,400;G03b,s7,200;E,,;T1,cup,3;T2,cup,5;U,comb,1
    """
  with_tool(() => {
    run = run_on(finds, "G01,G06 G05,E E,G06", "--phases 26")
    expect run.stdout == expected and run.exit_code == 0
  })
}

test "with too few resamples, every phase is barely supported" with scenarios {
  expected = """
    6 graves, 10 styles, 10,800 finds, 1 known relation

    Sequence 1: 6 graves
    Earliest first. Known relations favor this direction in 100% of resamples.

    #  grave  phase     range            next    1   2   3   4   5   6   7   8   9  10
    1  G01    1a (a-c)      1  |o     |  100%  200 400 600 400 200   .   .   .   .   .
    2  G02    1a (a-c)      2  | o    |  100%    . 200 400 600 400 200   .   .   .   .
    3  G03    1b (a-c)      3  |  o   |  100%    .   . 200 400 600 400 200   .   .   .
    4  G04    1b (a-c)      4  |   o  |  100%    .   .   . 200 400 600 400 200   .   .
    5  G05    1c (a-c)      5  |    o |  100%    .   .   .   . 200 400 600 400 200   .
    6  G06    1c (a-c)      6  |     o|          .   .   .   .   . 200 400 600 400 200

    Phases
      1a  1-2  0 of 2 firm  marked by s3, s2
      1b  3-4  0 of 2 firm  no style marks it
      1c  5-6  0 of 2 firm  marked by s8, s9

    Barely supported
      1-6  with under 100 resamples, the ranges and percentages may be chance
      1-2  phase 1a has few firm graves
      3-4  phase 1b has few firm graves
      5-6  phase 1c has few firm graves

    Styles in the chart
      1   s1
      2   s2
      3   s3
      4   s4
      5   s5
      6   s6
      7   s7
      8   s8
      9   s9
      10  s10

    {phase_legend}

    """

  finds = samples.clear_rows(6, 40)
  with_tool(() => {
    run = run_on(finds, "G01,G06", "--phases 3 --resamples 99")
    expect run.stdout == expected and run.exit_code == 0
  })
}

test "an offshoot could be in any phase, and a third of the graves is enough to be firm"
    with scenarios {
  expected = """
    12 graves, 15 styles, 19,702 finds, 1 known relation

    Sequence 1: 12 graves
    Earliest first. Known relations favor this direction in 100% of resamples.

     #  grave  phase     range                  next    1   2   3   4   5   6   7   8   9  10  11  12  13  14  15
     1  X      1a (a-c)   1-12  |o-----------|  open  900   .   .   .   .   .   1   .   .   .   .   .   .   .   .
     2  Y      1a (a-c)   1-12  |-o----------|  open  800   .   .   .   .   .   .   1   .   .   .   .   .   .   .
     3  G01    1a          1-3  |--o         |  100%    . 200 400 600 400 200   .   .   .   .   .   .   .   .   .
     4  G02    1a          2-4  | --o        |  100%    .   . 200 400 600 400 200   .   .   .   .   .   .   .   .
     5  G03    1a          3-5  |  --o       |  100%    .   .   . 200 400 600 400 200   .   .   .   .   .   .   .
     6  G04    1b (a-b)    4-6  |   --o      |  100%    .   .   .   . 200 400 600 400 200   .   .   .   .   .   .
     7  G05    1b (a-b)    5-7  |    --o     |  100%    .   .   .   .   . 200 400 600 400 200   .   .   .   .   .
     8  G06    1b          6-8  |     --o    |  100%    .   .   .   .   .   . 200 400 600 400 200   .   .   .   .
     9  G07    1b          7-9  |      --o   |  100%    .   .   .   .   .   .   . 200 400 600 400 200   .   .   .
    10  G08    1c (b-c)   8-10  |       --o  |  100%    .   .   .   .   .   .   .   . 200 400 600 400 200   .   .
    11  G09    1c (b-c)   9-11  |        --o |  100%    .   .   .   .   .   .   .   .   . 200 400 600 400 200   .
    12  G10    1c        10-12  |         --o|          .   .   .   .   .   .   .   .   .   . 200 400 600 400 200

    Phases
      1a  1-5    3 of 5 firm  marked by s4, s3, s5, s2
      1b  6-9    2 of 4 firm  marked by s7, s8, s6, s9
      1c  10-12  1 of 3 firm  marked by s11, s10, s12, s13

    Barely supported
      1-3  neighbors could easily change places
      1-2  an offshoot, tied to the rest by only 2 finds

    Styles in the chart
      1   x
      2   s1
      3   s2
      4   s3
      5   s4
      6   s5
      7   s6
      8   s7
      9   s8
      10  s9
      11  s10
      12  s11
      13  s12
      14  s13
      15  s14

    {phase_legend}

    """

  finds = samples.clear_rows(10, 40) + "X,x,900;X,s6,1;Y,x,800;Y,s7,1"
  with_tool(() => {
    run = run_on(finds, "G01,G10", "--phases 3 --resamples 5000")
    expect run.stdout == expected and run.exit_code == 0
  })
}

test "each sequence has its own phases, and only five of a phase's styles are named"
    with scenarios {
  expected = """
    10 graves, 17 styles, 14,100 finds, 4 known relations

    Contradiction: these relations run in a circle
      line 4  C1 is earlier than C2
      line 5  C2 is earlier than C1

    Sequence 1: 4 graves
    Earliest first. Known relations favor this direction in 100% of resamples.

    #  grave  phase  range          next    1   2   3   4   5   6   7   8   9
    1  A1     1a         1  |o   |  100%  300 300 300 300 300 300 300   .   .
    2  A2     1a         2  | o  |  100%  150 200 250 300 350 400 450 400   .
    3  A3     1b         3  |  o |  100%    .   .   .   .   .   .   . 800 400
    4  A4     1b         4  |   o|          .   .   .   .   .   .   . 200 900

    Phases
      1a  1-2  2 of 2 firm  marked by a7, a6, a5, a4, a3 and 2 more
      1b  3-4  2 of 2 firm  marked by n, m

    Styles in the chart
      1  a1
      2  a2
      3  a3
      4  a4
      5  a5
      6  a6
      7  a7
      8  m
      9  n

    Sequence 2: 4 graves
    Earliest first. Known relations favor this direction in 100% of resamples.

    #  grave  phase  range          next    1   2   3   4   5   6   7   8
    1  B04    2a         1  |o   |  100%  200 400 600 400 200   .   .   .
    2  B03    2a         2  | o  |  100%    . 200 400 600 400 200   .   .
    3  B02    2b         3  |  o |  100%    .   . 200 400 600 400 200   .
    4  B01    2b         4  |   o|          .   .   . 200 400 600 400 200

    Phases
      2a  1-2  2 of 2 firm  marked by b6, b7
      2b  3-4  2 of 2 firm  marked by b3, b2

    Styles in the chart
      1  b8
      2  b7
      3  b6
      4  b5
      5  b4
      6  b3
      7  b2
      8  b1

    Unplaced: 2 graves
      C1  its known relations contradict each other
      C2  its known relations contradict each other

    {phase_legend}

    {unlinked_note}

    """

  first = """
    grave,style,count
    A1,a1,300;A1,a2,300;A1,a3,300;A1,a4,300;A1,a5,300;A1,a6,300;A1,a7,300;A2,a1,150;A2,a2,200
    A2,a3,250;A2,a4,300;A2,a5,350;A2,a6,400;A2,a7,450;A2,m,400;A3,m,800;A3,n,400;A4,m,200
    A4,n,900
    """
  finds = "{first};" + samples.chain_rows(4, 40, "B01", "b") + "C1,,;C2,,"
  with_tool(() => {
    run = run_on(finds, "A1,A4 B04,B01 C1,C2 C2,C1", "--phases 2")
    expect run.stdout == expected and run.exit_code == 1
  })
}

test "graves with too few finds are listed, and not charted" with scenarios {
  expected = """
    7 graves, 9 styles, 7,203 finds, 1 known relation

    Sequence 1: 4 graves
    Earliest first. Known relations favor this direction in 100% of resamples.

    #  grave  range          next    1   2   3   4   5   6   7   8
    1  K1         1  |o   |  100%  200 400 600 400 200   .   .   .
    2  K2         2  | o  |  100%    . 200 400 600 400 200   .   .
    3  K3         3  |  o |  100%    .   . 200 400 600 400 200   .
    4  K4         4  |   o|          .   .   . 200 400 600 400 200

    Styles in the chart
      1  s1
      2  s2
      3  s3
      4  s4
      5  s5
      6  s6
      7  s7
      8  s8

    Unplaced: 3 graves
      A9  only 1 find, under the minimum of 3
      E   no finds, under the minimum of 3
      L1  only 2 finds, under the minimum of 3

    {legend}

    """

  finds = samples.clear_rows(4, 40, "K1") + "A9,s8,1;L1,s1,1;L1,bead,1;E,,"
  with_tool(() => {
    expect run_on(finds, "K1,K4", "--min-finds 3") == CommandResult { stdout: expected }
  })
}

test "all of a grave's rows count toward the minimum" with scenarios {
  expected = """
    5 graves, 8 styles, 7,399 finds, 1 known relation

    Sequence 1: 4 graves
    Earliest first. Known relations favor this direction in 100% of resamples.

    #  grave  range          next    1   2   3   4   5   6   7  8
    1  K1         1  |o   |  100%  200 400 600 400 200   .   .  .
    2  K2         2  | o  |  100%    . 200 400 600 400 200   .  .
    3  K3         3  |  o |  100%    .   . 200 400 600 400 200  .
    4  K4         4  |   o|          .   .   .   . 100 300 550 50

    Styles in the chart
      1  s1
      2  s2
      3  s3
      4  s4
      5  s5
      6  s6
      7  s7
      8  gold foil

    Unplaced: 1 grave
      K5  only 999 finds, under the minimum of 1000

    {legend}

    """

  finds = samples.clear_rows(3, 40, "K1")
    + "K4,s5,100;K4,s6,300;K4,s7,250;K4,gold foil,50;K5,s6,99;K5,s7,900;K4,s7,300"
  with_tool(() => {
    expect run_on(finds, "K1,K3", "--min-finds 1000") == CommandResult { stdout: expected }
  })
}

test "a left-out grave's finds link no sequences" with scenarios {
  expected = """
    10 graves, 17 styles, 16,204 finds, 2 known relations

    Sequence 1: 5 graves
    Earliest first. Known relations favor this direction in 100% of resamples.

    #  grave  range           next    1   2   3   4   5   6   7   8   9
    1  A1         1  |o    |  100%  200 400 600 400 200   .   .   .   .
    2  A2         2  | o   |  100%    . 200 400 600 400 200   .   .   .
    3  A3         3  |  o  |  100%    .   . 200 400 600 400 200   .   .
    4  A4         4  |   o |  100%    .   .   . 200 400 600 400 200   .
    5  A5         5  |    o|          .   .   .   . 200 400 600 400 200

    Styles in the chart
      1  a1
      2  a2
      3  a3
      4  a4
      5  a5
      6  a6
      7  a7
      8  a8
      9  a9

    Sequence 2: 4 graves
    Earliest first. Known relations favor this direction in 100% of resamples.

    #  grave  range          next    1   2   3   4   5   6   7   8
    1  B1         1  |o   |  100%  200 400 600 400 200   .   .   .
    2  B2         2  | o  |  100%    . 200 400 600 400 200   .   .
    3  B3         3  |  o |  100%    .   . 200 400 600 400 200   .
    4  B4         4  |   o|          .   .   . 200 400 600 400 200

    Styles in the chart
      1  b1
      2  b2
      3  b3
      4  b4
      5  b5
      6  b6
      7  b7
      8  b8

    Unplaced: 1 grave
      M  only 4 finds, under the minimum of 5

    {legend}

    {unlinked_note}

    """

  finds =
    samples.clear_rows(5, 40, "A1", "a") + samples.chain_rows(4, 40, "B1", "b") + "M,a9,2;M,b1,2"
  with_tool(() => {
    expect run_on(finds, "A1,A5 B1,B4", "--min-finds 5") == CommandResult { stdout: expected }
  })
}

test "a left-out grave plays no part in phases" with scenarios {
  expected = """
    8 graves, 10 styles, 10,804 finds, 1 known relation

    Sequence 1: 6 graves
    Earliest first. Known relations favor this direction in 100% of resamples.

    #  grave  phase  range            next    1   2   3   4   5   6   7   8   9  10
    1  K1     1a         1  |o     |  100%  200 400 600 400 200   .   .   .   .   .
    2  K2     1a         2  | o    |  100%    . 200 400 600 400 200   .   .   .   .
    3  K3     1a         3  |  o   |  100%    .   . 200 400 600 400 200   .   .   .
    4  K4     1b         4  |   o  |  100%    .   .   . 200 400 600 400 200   .   .
    5  K5     1b         5  |    o |  100%    .   .   .   . 200 400 600 400 200   .
    6  K6     1b         6  |     o|          .   .   .   .   . 200 400 600 400 200

    Phases
      1a  1-3  3 of 3 firm  marked by s4, s3, s5, s2
      1b  4-6  3 of 3 firm  marked by s7, s6, s8, s9

    Styles in the chart
      1   s1
      2   s2
      3   s3
      4   s4
      5   s5
      6   s6
      7   s7
      8   s8
      9   s9
      10  s10

    Unplaced: 2 graves
      P1  only 2 finds, under the minimum of 3
      P2  only 2 finds, under the minimum of 3

    {phase_legend}

    """

  finds = samples.clear_rows(6, 40, "K1") + "P1,s1,1;P1,s10,1;P2,s1,2"
  with_tool(() => {
    expect run_on(finds, "K1,K6", "--min-finds 3 --phases 2") == CommandResult { stdout: expected }
  })
}

test "leaving out every grave is no failure" with scenarios {
  expected = """
    3 graves, 2 styles, 4 finds, 0 known relations

    Unplaced: 3 graves
      A  only 3 finds, under the minimum of 10
      B  only 1 find, under the minimum of 10
      C  no finds, under the minimum of 10

    """

  finds = "grave,style,count;A,pot,1;A,bit,2;B,pot,1;C,,"
  with_tool(() => {
    expect run_on(finds, "", "--min-finds 10") == CommandResult { stdout: expected }
  })
}

test "a circle through a left-out grave is still a contradiction" with scenarios {
  expected = """
    2 graves, 1 style, 7 finds, 2 known relations

    Contradiction: these relations run in a circle
      line 2  A is earlier than L
      line 3  L is earlier than A

    Unplaced: 2 graves
      A  its known relations contradict each other
      L  only 2 finds, under the minimum of 3

    """

  with_tool(() => {
    run = run_on("grave,style,count;A,pot,5;L,pot,2", "A,L L,A", "--min-finds 3")
    expect run.stdout == expected and run.exit_code == 1
  })
}

test "a grave is told apart if it shares styles only with left-out graves" with scenarios {
  expected = """
    8 graves, 12 styles, 7,218 finds, 1 known relation

    Sequence 1: 4 graves
    Earliest first. Known relations favor this direction in 100% of resamples.

    #  grave  range          next    1   2   3 4   5   6   7   8   9
    1  K1         1  |o   |  100%  200 400 600 . 400 200   .   .   .
    2  K2         2  | o  |  100%    . 200 400 3 600 400 200   .   .
    3  K3         3  |  o |  100%    .   . 200 . 400 600 400 200   .
    4  K4         4  |   o|          .   .   . . 200 400 600 400 200

    Styles in the chart
      1  s1
      2  s2
      3  s3
      4  bead
      5  s4
      6  s5
      7  s6
      8  s7
      9  s8

    Unplaced: 4 graves
      P  only 2 finds, under the minimum of 4
      Q  shares styles only with graves that are left out
      R  shares no style, and has no known relation
      S  only 2 finds, under the minimum of 4

    {legend}

    """

  finds = samples.clear_rows(4, 40, "K1") + "K2,bead,3;P,bead,1;P,cup,1;Q,cup,7;R,toggle,4;S,awl,2"
  with_tool(() => {
    expect run_on(finds, "K1,K4", "--min-finds 4") == CommandResult { stdout: expected }
  })
}

test "or if its relations lead only to graves that can't be placed" with scenarios {
  expected = """
    Unplaced: 5 graves
      A  linked only to graves that are left out
      B  linked only to graves that are left out or whose relations contradict each other
      D  its known relations contradict each other
      L  only 1 find, under the minimum of 2
      M  no finds, under the minimum of 2

    """

  with_tool(() => {
    run = run_on("grave,style;A,a;A,a;B,b;B,b;D,b;D,b;L,a;M,", "A,L B,M D,D", "--min-finds 2")
    expect run.stdout.ends_with(expected)
  })
}

test "a relation between graves of one mix orders them, and doesn't hide the direction"
    with scenarios {
  expected = """
    3 graves, 3 styles, 1,200 finds, 2 known relations

    Sequence 1: 3 graves
    Earliest first. Known relations favor this direction in 100% of resamples.

    #  grave  range          next    1   2   3
    1  A          1  |o  |  known  200 200   .
    2  C          2  | o |   100%  200 200   .
    3  B          3  |  o|           . 200 200

    Styles in the chart
      1  x
      2  y
      3  z

    {legend}

    """

  finds = "grave,style,count;A,x,200;A,y,200;B,y,200;B,z,200;C,x,200;C,y,200"
  with_tool(() => {
    expect run_on(finds, "A,B A,C") == CommandResult { stdout: expected }
  })
}

test "nor do such relations outweigh one that gives it" with scenarios {
  expected = """
    7 graves, 4 styles, 2,000 finds, 3 known relations

    Sequence 1: 7 graves
    Earliest first. Known relations favor this direction in 100% of resamples.

    #  grave  range              next    1   2   3   4
    1  A          1  |o      |  known  200   .   .   .
    2  B          2  | o     |   100%  200 200   .   .
    3  C          3  |  o    |   100%    . 200 200   .
    4  D          4  |   o   |   100%    .   . 200 200
    5  T3         5  |    o  |  known    .   .   . 200
    6  T1         6  |     o |  known    .   .   . 200
    7  T2         7  |      o|           .   .   . 200

    Barely supported
      1-7  only relations between close graves give the direction

    Styles in the chart
      1  w
      2  x
      3  y
      4  z

    {legend}

    """

  finds = """
    grave,style,count
    A,w,200;B,w,200;B,x,200;C,x,200;C,y,200;D,y,200;D,z,200;T1,z,200;T2,z,200;T3,z,200
    """
  with_tool(() => {
    expect run_on(finds, "A,B T3,T1 T1,T2") == CommandResult { stdout: expected }
  })
}

test "a direction is doubted unless it rests on graves a quarter of the cluster apart"
    with scenarios {
  expected = """
    17 graves, 25 styles, 30,600 finds, 2 known relations

    Sequence 1: 9 graves
    Earliest first. Known relations favor this direction in 100% of resamples.

    #  grave  range               next    1   2   3   4   5   6   7   8   9  10  11  12  13
    1  A9         1  |o        |  100%  200 400 600 400 200   .   .   .   .   .   .   .   .
    2  A8         2  | o       |  100%    . 200 400 600 400 200   .   .   .   .   .   .   .
    3  A7         3  |  o      |  100%    .   . 200 400 600 400 200   .   .   .   .   .   .
    4  A6         4  |   o     |  100%    .   .   . 200 400 600 400 200   .   .   .   .   .
    5  A5         5  |    o    |  100%    .   .   .   . 200 400 600 400 200   .   .   .   .
    6  A4         6  |     o   |  100%    .   .   .   .   . 200 400 600 400 200   .   .   .
    7  A3         7  |      o  |  100%    .   .   .   .   .   . 200 400 600 400 200   .   .
    8  A2         8  |       o |  100%    .   .   .   .   .   .   . 200 400 600 400 200   .
    9  A1         9  |        o|          .   .   .   .   .   .   .   . 200 400 600 400 200

    Barely supported
      1-9  only relations between close graves give the direction

    Styles in the chart
      1   a13
      2   a12
      3   a11
      4   a10
      5   a9
      6   a8
      7   a7
      8   a6
      9   a5
      10  a4
      11  a3
      12  a2
      13  a1

    Sequence 2: 8 graves
    Earliest first. Known relations favor this direction in 100% of resamples.

    #  grave  range              next    1   2   3   4   5   6   7   8   9  10  11  12
    1  B1         1  |o       |  100%  200 400 600 400 200   .   .   .   .   .   .   .
    2  B2         2  | o      |  100%    . 200 400 600 400 200   .   .   .   .   .   .
    3  B3         3  |  o     |  100%    .   . 200 400 600 400 200   .   .   .   .   .
    4  B4         4  |   o    |  100%    .   .   . 200 400 600 400 200   .   .   .   .
    5  B5         5  |    o   |  100%    .   .   .   . 200 400 600 400 200   .   .   .
    6  B6         6  |     o  |  100%    .   .   .   .   . 200 400 600 400 200   .   .
    7  B7         7  |      o |  100%    .   .   .   .   .   . 200 400 600 400 200   .
    8  B8         8  |       o|          .   .   .   .   .   .   . 200 400 600 400 200

    Styles in the chart
      1   b1
      2   b2
      3   b3
      4   b4
      5   b5
      6   b6
      7   b7
      8   b8
      9   b9
      10  b10
      11  b11
      12  b12

    {legend}

    {unlinked_note}

    """

  finds = samples.clear_rows(9, 40, "A1", "a") + samples.chain_rows(8, 40, "B1", "b")
  with_tool(() => {
    expect run_on(finds, "A6,A4 B4,B6") == CommandResult { stdout: expected }
  })
}

test "a pit with one sherd from the grave that it cuts doesn't give a sure direction"
    with scenarios {
  with_tool(() => {
    report = run_on(samples.clear_rows(12) + "P,s6,1", "G06,P").stdout
    expect report.contains("  1-13  only relations between close graves give the direction\n")
  })
}

test "each relation that the styles disagree with is listed once" with scenarios {
  expected = """
    7 graves, 11 styles, 12,600 finds, 4 known relations

    Sequence 1: 7 graves
    Earliest first. Known relations favor this direction in 100% of resamples.

    #  grave  range              next    1   2   3   4   5   6   7   8   9  10  11
    1  G7         1  |o      |   100%  200 400 600 400 200   .   .   .   .   .   .
    2  G5         2  | o     |  known    .   . 200 400 600 400 200   .   .   .   .
    3  G6         3  |  o    |   100%    . 200 400 600 400 200   .   .   .   .   .
    4  G4         4  |   o   |   100%    .   .   . 200 400 600 400 200   .   .   .
    5  G2         5  |    o  |  known    .   .   .   .   . 200 400 600 400 200   .
    6  G3         6  |     o |   100%    .   .   .   . 200 400 600 400 200   .   .
    7  G1         7  |      o|           .   .   .   .   .   . 200 400 600 400 200

    Barely supported
      2-3  the styles would put G6 before G5
      5-6  the styles would put G3 before G2

    Styles in the chart
      1   s11
      2   s10
      3   s9
      4   s8
      5   s7
      6   s6
      7   s5
      8   s4
      9   s3
      10  s2
      11  s1

    {legend}

    """

  finds = samples.clear_rows(7, 40, "G1")
  with_tool(() => {
    expect run_on(finds, "G2,G3 G5,G6 G7,G1 G2,G3") == CommandResult { stdout: expected }
  })
}

test "graves that nothing dates don't make another firm" with scenarios {
  expected = """
    11 graves, 10 styles, 9,009 finds, 7 known relations

    Sequence 1: 6 graves
    Earliest first. Known relations favor this direction in 100% of resamples.

    #  grave  phase     range            next    1   2   3   4   5   6   7 8   9  10
    1  G1     1a            1  |o     |  100%  200 400 600 400 200   .   . .   .   .
    2  G2     1a            2  | o    |  100%    . 200 400 600 400 200   . .   .   .
    3  G3     1b          3-4  |  o-  |  100%    .   . 200 400 600 400 200 .   .   .
    4  G4     1b          4-5  |   o- |  open    .   .   . 200 400 600 400 . 200   .
    5  X      1b (a-b)    2-6  | ---o-|  open    .   .   .   .   .   .   . 9   .   .
    6  G5     1b          5-6  |    -o|          .   .   .   . 200 400 600 . 400 200

    Phases
      1a  1-2  2 of 2 firm  marked by s3, s2
      1b  3-6  3 of 4 firm  marked by s6, s5, s7, s8

    Barely supported
      4-6  neighbors could easily change places

    Styles in the chart
      1   s1
      2   s2
      3   s3
      4   s4
      5   s5
      6   s6
      7   s7
      8   own
      9   s8
      10  s9

    Unplaced: 5 graves
      E1  no finds, under the minimum of 3
      E2  no finds, under the minimum of 3
      E3  no finds, under the minimum of 3
      E4  no finds, under the minimum of 3
      E5  no finds, under the minimum of 3

    {phase_legend}

    """

  finds = samples.clear_rows(5, 40, "G1") + "X,own,9;E1,,;E2,,;E3,,;E4,,;E5,,"
  with_tool(() => {
    expect run_on(
      finds,
      "G1,G5 G1,X E1,X E2,X E3,X E4,X E5,X",
      "--min-finds 3 --phases 2 --resamples 5000",
    ) == CommandResult { stdout: expected }
  })
}

const stray_quote = "a cell seems to hold other rows, so a quote mark may be stray"

test "ditto marks that would swallow a row are refused, in either file" with scenarios {
  with_tool(() => {
    write_file("dittos", "grave,style,count,note\nA,x,1,robbed\nB,x,2,\"\nC,x,3,\"\nD,x,1,\n")
    expect run_command("dittos") == refusal("dittos: line 3: {stray_quote}")

    write_file("clear", samples.clear_rows(4, 40))
    write_file("relations", "earlier;later;note\nG01;G04;cut by it\nG01;G02;\"\nG02;G03;\"\n")
    expect run_command("clear relations") == refusal("relations: line 3: {stray_quote}")
  })
}

test "other notes of several lines are read" with scenarios {
  expected = """
    2 graves, 1 style, 3 finds, 0 known relations

    Sequence 1: 2 graves
    In no order: these graves are linked, but no finds or relations rank them.

    #  grave  range        next  1
    1  A        1-2  |o-|  open  1
    2  B        1-2  |-o|        2

    Barely supported
      1-2  neighbors could easily change places

    Styles in the chart
      1  x

    {legend}

    """

  finds = "grave,style,count,note\nA,x,1,\"robbed, reused,\nthen sealed\"\nB,x,2,\"\"\"\"\n"
  with_tool(() => {
    write_file("notes", finds)
    expect run_command("notes") == CommandResult { stdout: expected }
  })
}
