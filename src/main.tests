// These tests run the real main on a simulated machine.
import server/scenarios { CommandResult, run_command, write_file }
import ./samples

fn with_tool(scene: fn()) {
  finds = "grave,style,count\nA,bit,30\nB,bit,30\nB,pot,30\nC,pot,30\n"
  scenarios.run(main, autostart: false, files: [("finds", finds)], scene)
}

fn refusal(message: Str) -> CommandResult {
  CommandResult { exit_code: 2, stderr: "seriate: {message}\n" }
}

test "a survey is ordered and charted" with scenarios {
  expected = """
    3 graves, 2 styles, 120 finds, 1 known relation

    Sequence 1: 3 graves
    Earliest first. Known relations favor this direction in 100% of resamples.

    #  grave  range          next   1  2
    1  C          1  |o  |  known  30  .
    2  B          2  | o |   100%  30 30
    3  A          3  |  o|          . 30

    Styles in the chart
      1  pot
      2  bit

    range  The positions that the grave takes in the middle 90% of resamples.
    next   How often it stays before the next grave. 50% is a toss-up. "known" means
           that relations order the two, and "open" that nothing does.

    """

  with_tool(() => {
    write_file("relations", "earlier,later\nC,B\n")
    expect run_command("finds relations") == CommandResult { stdout: expected }
  })
}

test "one resample doesn't make identical graves look firmly ordered" with scenarios {
  expected = """
    #  grave  range          next  1 2
    1  A          1  |o   |  100%  9 .
    2  C        2-3  | o- |  open  9 9
    3  B        2-3  | -o |  100%  9 9
    4  D          4  |   o|        . 9

    Barely supported
      1-4  with under 100 resamples, the ranges and percentages may be chance
      2-3  neighbors could easily change places

    """

  with_tool(() => {
    write_file("twins", "grave,style,count\nA,a,9\nB,a,9\nB,b,9\nC,a,9\nC,b,9\nD,b,9\n")
    expect run_command("twins --resamples 1").stdout.contains(expected)
  })
}

test "another seed gives other resamples, and the same one repeats them" with scenarios {
  with_tool(() => {
    write_file("poor", "grave,style\nA,a\nB,a\nB,b\nC,b\nC,c\nD,c\n")
    first = run_command("poor")
    expect run_command("poor --seed 1") == first
    second = run_command("poor --seed 2")
    expect second.exit_code == 0 and second.stdout != first.stdout
  })
}

test "a contradiction is reported, with exit code 1" with scenarios {
  stdout = """
    3 graves, 2 styles, 120 finds, 3 known relations

    Contradiction: these relations run in a circle
      line 2  A is earlier than B
      line 4  B is earlier than A

    Unplaced: 3 graves
      A  its known relations contradict each other
      B  its known relations contradict each other
      C  linked only to graves whose relations contradict each other

    """

  stderr = "seriate: some known relations contradict each other, so their graves are unplaced\n"
  with_tool(() => {
    write_file("relations", "earlier,later\nA,B\nB,C\nB,A\n")
    expect run_command("finds relations") == CommandResult { exit_code: 1, stdout, stderr }
  })
}

test "a name can't send control codes to the terminal" with scenarios {
  with_tool(() => {
    write_file("odd", "grave,style\nA\u{1b},x\u{1b}\nB,x\u{1b}\nC\u{1b},\n")
    write_file("relations", "earlier,later\nC\u{1b},{each("C", "D")}\u{1b}\n")
    run = run_command("odd relations")
    expect run.stderr.size > 0 and not (run.stdout + run.stderr).contains("\u{1b}")
  })
}

test "bad input is refused with its file and line" with scenarios {
  with_tool(() => {
    expect run_command("finds --resamples 0")
      == refusal("--resamples must be 1 to 100000 (see --help)")
    expect run_command("absent") == refusal("absent: no such file or folder")

    write_file("short", "grave,style,count\nA,bit,1\nB,bit\n")
    expect run_command("short")
      == refusal("short: line 3: a row has a different number of cells than the header")

    write_file("relations", "earlier,later\nA,\n")
    expect run_command("finds relations") == refusal("relations: line 2: a grave's name is missing")
  })
}

test "a mistyped number of resamples is refused" with scenarios {
  with_tool(() => {
    expect run_command("finds --resamples 9000000000000000000")
      == refusal("--resamples must be 1 to 100000 (see --help)")
  })
}

// The options are read first, so a count that's accepted gets as far as the missing file.
test "only 1 to 100000 resamples are accepted" (drawn: i128) with scenarios {
  count = each(drawn, drawn % 200_000, 0, 1, 100_000, 100_001, i128(1) << 63)
  with_tool(() => {
    expect run_command("absent --resamples={count}")
      == if 1 <= count <= 100_000 {
        refusal("absent: no such file or folder")
      } else {
        refusal("--resamples must be 1 to 100000 (see --help)")
      }
  })
}

test "the help gives the limit on resamples" with scenarios {
  with_tool(() => {
    expect run_command("--help").stdout.contains("(1 to 100000)")
  })
}

// The report on a clear order with 200 to 600 finds of each style, and some odd graves. It stops
// short of the key to the styles.
fn odd_report(clear_count: Int, odd_rows: Str, relations: Str) -> Text {
  write_file("odd", samples.clear_rows(clear_count, 40) + odd_rows.replace(" ", "\n"))
  write_file("relations", "earlier,later\n" + relations.replace(" ", "\n"))
  run = run_command("odd relations")
  expect run.exit_code == 0
  run.stdout.cut_text("\nStyles in the chart").0
}

test "an offshoot is charted and listed with its sequence" with scenarios {
  expected = """
    12 graves, 15 styles, 19,702 finds, 3 known relations

    Sequence 1: 12 graves
    Earliest first. Known relations favor this direction in 100% of resamples.

     #  grave  range                   next    1   2   3   4   5   6   7   8   9  10  11  12  13  14  15
     1  G01        1  |o           |   100%  200 400 600 400 200   .   .   .   .   .   .   .   .   .   .
     2  G02        2  | o          |   100%    . 200 400 600 400 200   .   .   .   .   .   .   .   .   .
     3  G03        3  |  o         |   100%    .   . 200 400 600 400 200   .   .   .   .   .   .   .   .
     4  G04        4  |   o        |   100%    .   .   . 200 400 600 400 200   .   .   .   .   .   .   .
     5  G05        5  |    o       |   100%    .   .   .   . 200 400 600 400 200   .   .   .   .   .   .
     6  G06        6  |     o      |   100%    .   .   .   .   . 200 400 600 400 200   .   .   .   .   .
     7  G07        7  |      o     |   100%    .   .   .   .   .   . 200 400 600 400 200   .   .   .   .
     8  G08        8  |       o    |   100%    .   .   .   .   .   .   . 200 400 600 400 200   .   .   .
     9  G09        9  |        o   |   100%    .   .   .   .   .   .   .   . 200 400 600 400 200   .   .
    10  G10       10  |         o  |  known    .   .   .   .   .   .   .   .   . 200 400 600 400 200   .
    11  X      11-12  |          o-|   open    .   .   .   .   .   1   .   .   .   .   .   .   .   . 900
    12  Y      11-12  |          -o|           .   .   .   .   .   .   1   .   .   .   .   .   .   . 800

    Barely supported
      11-12  neighbors could easily change places
      11-12  an offshoot, tied to the rest by only 2 finds

    """

  with_tool(() => {
    expect odd_report(10, "X,x,900 X,s6,1 Y,x,800 Y,s7,1", "G01,G10 G10,X G10,Y") == expected
  })
}

test "a tie of 10 finds, on a fifth of the graves, is an offshoot's" with scenarios {
  expected = """
    10 graves, 13 styles, 16,210 finds, 3 known relations

    Sequence 1: 10 graves
    Earliest first. Known relations favor this direction in 100% of resamples.

     #  grave  range                 next    1   2   3   4   5   6   7   8   9  10  11  12  13
     1  X        1-2  |o-        |   open  900   .   .   .   .   .   5   .   .   .   .   .   .
     2  Y        1-2  |-o        |  known  900   .   .   .   .   .   5   .   .   .   .   .   .
     3  G01        3  |  o       |   100%    . 200 400 600 400 200   .   .   .   .   .   .   .
     4  G02        4  |   o      |   100%    .   . 200 400 600 400 200   .   .   .   .   .   .
     5  G03        5  |    o     |   100%    .   .   . 200 400 600 400 200   .   .   .   .   .
     6  G04        6  |     o    |   100%    .   .   .   . 200 400 600 400 200   .   .   .   .
     7  G05        7  |      o   |   100%    .   .   .   .   . 200 400 600 400 200   .   .   .
     8  G06        8  |       o  |   100%    .   .   .   .   .   . 200 400 600 400 200   .   .
     9  G07        9  |        o |   100%    .   .   .   .   .   .   . 200 400 600 400 200   .
    10  G08       10  |         o|           .   .   .   .   .   .   .   . 200 400 600 400 200

    Barely supported
      1-2  neighbors could easily change places
      1-2  an offshoot, tied to the rest by only 10 finds

    """

  with_tool(() => {
    expect odd_report(8, "X,x,900 X,s6,5 Y,x,900 Y,s6,5", "G01,G08 X,G01 Y,G01") == expected
  })
}

test "offshoots are listed last, from the top down" with scenarios {
  expected = """
    14 graves, 16 styles, 21,304 finds, 5 known relations

    Sequence 1: 14 graves
    Earliest first. Known relations favor this direction in 100% of resamples.

     #  grave  range                     next    1   2   3   4   5   6   7   8   9  10  11  12  13  14  15  16
     1  V        1-2  |o-            |   open  900   .   .   .   .   .   2   .   .   .   .   .   .   .   .   .
     2  W        1-2  |-o            |  known  700   .   .   .   .   .   1   .   .   .   .   .   .   .   .   .
     3  G01        3  |  o           |   100%    . 200 400 600 400 200   .   .   .   .   .   .   .   .   .   .
     4  G02        4  |   o          |   100%    .   . 200 400 600 400 200   .   .   .   .   .   .   .   .   .
     5  G03        5  |    o         |   100%    .   .   . 200 400 600 400 200   .   .   .   .   .   .   .   .
     6  G04        6  |     o        |   100%    .   .   .   . 200 400 600 400 200   .   .   .   .   .   .   .
     7  G05        7  |      o       |   100%    .   .   .   .   . 200 400 600 400 200   .   .   .   .   .   .
     8  G06        8  |       o      |   100%    .   .   .   .   .   . 200 400 600 400 200   .   .   .   .   .
     9  G07        9  |        o     |   100%    .   .   .   .   .   .   . 200 400 600 400 200   .   .   .   .
    10  G08       10  |         o    |   100%    .   .   .   .   .   .   .   . 200 400 600 400 200   .   .   .
    11  G09       11  |          o   |   100%    .   .   .   .   .   .   .   .   . 200 400 600 400 200   .   .
    12  G10       12  |           o  |  known    .   .   .   .   .   .   .   .   .   . 200 400 600 400 200   .
    13  X      13-14  |            o-|   open    .   .   .   .   .   .   .   .   1   .   .   .   .   .   . 900
    14  Y      13-14  |            -o|           .   .   .   .   .   .   .   .   .   .   .   .   .   .   . 800

    Barely supported
      1-2    neighbors could easily change places
      13-14  neighbors could easily change places
      1-2    an offshoot, tied to the rest by only 3 finds
      13-14  an offshoot, tied to the rest by only 1 find

    """

  with_tool(() => {
    expect odd_report(
      10,
      "V,v,900 V,s6,2 W,v,700 W,s6,1 X,x,900 X,s8,1 Y,x,800",
      "G01,G10 V,G01 W,G01 G10,X G10,Y",
    ) == expected
  })
}

test "a tie of 11 finds isn't an offshoot's" with scenarios {
  expected = """
    10 graves, 13 styles, 16,061 finds, 3 known relations

    Sequence 1: 10 graves
    Earliest first. Known relations favor this direction in 100% of resamples.

     #  grave  range                 next    1   2   3   4   5   6   7   8   9  10  11  12  13
     1  G01        1  |o         |   100%  200 400 600 400 200   .   .   .   .   .   .   .   .
     2  G02        2  | o        |   100%    . 200 400 600 400 200   .   .   .   .   .   .   .
     3  G03        3  |  o       |   100%    .   . 200 400 600 400 200   .   .   .   .   .   .
     4  G04        4  |   o      |   100%    .   .   . 200 400 600 400 200   .   .   .   .   .
     5  G05        5  |    o     |   100%    .   .   .   . 200 400 600 400 200   .   .   .   .
     6  G06        6  |     o    |   100%    .   .   .   .   . 200 400 600 400 200   .   .   .
     7  G07        7  |      o   |   100%    .   .   .   .   .   . 200 400 600 400 200   .   .
     8  G08        8  |       o  |  known    .   .   .   .   .   .   . 200 400 600 400 200   .
     9  X          9  |        o |  known    .   .   .   .   .   .   .   .   .   .   5   . 750
    10  Y         10  |         o|           .   .   .   .   .   .   .   .   .   .   6   . 900

    """

  with_tool(() => {
    expect odd_report(8, "X,x,750 X,s11,5 Y,x,900 Y,s11,6", "G01,G08 G08,X X,Y") == expected
  })
}

test "nor are two graves of nine an offshoot" with scenarios {
  expected = """
    9 graves, 12 styles, 14,404 finds, 3 known relations

    Sequence 1: 9 graves
    Earliest first. Known relations favor this direction in 100% of resamples.

    #  grave  range                next    1   2   3   4   5   6   7   8   9  10  11  12
    1  G01        1  |o        |   100%  200 400 600 400 200   .   .   .   .   .   .   .
    2  G02        2  | o       |   100%    . 200 400 600 400 200   .   .   .   .   .   .
    3  G03        3  |  o      |   100%    .   . 200 400 600 400 200   .   .   .   .   .
    4  G04        4  |   o     |   100%    .   .   . 200 400 600 400 200   .   .   .   .
    5  G05        5  |    o    |   100%    .   .   .   . 200 400 600 400 200   .   .   .
    6  G06        6  |     o   |   100%    .   .   .   .   . 200 400 600 400 200   .   .
    7  G07        7  |      o  |  known    .   .   .   .   .   . 200 400 600 400 200   .
    8  X          8  |       o |  known    .   .   .   .   .   .   .   .   .   2   . 900
    9  Y          9  |        o|           .   .   .   .   .   .   .   .   .   2   . 900

    """

  with_tool(() => {
    expect odd_report(7, "X,x,900 X,s10,2 Y,x,900 Y,s10,2", "G01,G07 G07,X X,Y") == expected
  })
}

test "with no relations, an offshoot ranges over the whole sequence" with scenarios {
  with_tool(() => {
    write_file("odd", samples.clear_rows(12, 1) + "X,x,40\nX,s6,1\nY,x,40\nY,s7,1\n")
    report = run_command("odd").stdout
    expect report.contains(" 1  X       1-14  |o-------------|  open ")
    expect report.contains(" 2  Y       1-14  |-o------------|  open ")
    expect report.contains("  1-2  an offshoot, tied to the rest by only 2 finds\n\n")
  })
}
