// Runs the command on a clear order that has a few odd graves beside it.
import server/scenarios { CommandResult, run_command, write_file }
import ./main { run_on, with_tool }
import ./samples

// The report of a run that succeeds, as far as the key to the styles.
fn above_key(run: CommandResult) -> Text {
  expect run.exit_code == 0
  run.stdout.cut_text("\nStyles in the chart").0
}

test "an offshoot is charted and listed with its sequence" with scenarios {
  expected = """
    12 graves, 15 styles, 19,702 finds, 3 known relations

    Sequence 1: 12 graves
    Earliest first. Known relations favor this direction in 100% of resamples.

     #  grave  range                   next    1   2   3   4   5   6   7   8   9  10  11  12  13  14  15
     1  G01        1  |o           |   100%  200 400 600 400 200   .   .   .   .   .   .   .   .   .   .
     2  G02        2  | o          |   100%    . 200 400 600 400 200   .   .   .   .   .   .   .   .   .
     3  G03        3  |  o         |   100%    .   . 200 400 600 400 200   .   .   .   .   .   .   .   .
     4  G04        4  |   o        |   100%    .   .   . 200 400 600 400 200   .   .   .   .   .   .   .
     5  G05        5  |    o       |   100%    .   .   .   . 200 400 600 400 200   .   .   .   .   .   .
     6  G06        6  |     o      |   100%    .   .   .   .   . 200 400 600 400 200   .   .   .   .   .
     7  G07        7  |      o     |   100%    .   .   .   .   .   . 200 400 600 400 200   .   .   .   .
     8  G08        8  |       o    |   100%    .   .   .   .   .   .   . 200 400 600 400 200   .   .   .
     9  G09        9  |        o   |   100%    .   .   .   .   .   .   .   . 200 400 600 400 200   .   .
    10  G10       10  |         o  |  known    .   .   .   .   .   .   .   .   . 200 400 600 400 200   .
    11  X      11-12  |          o-|   open    .   .   .   .   .   1   .   .   .   .   .   .   .   . 900
    12  Y      11-12  |          -o|           .   .   .   .   .   .   1   .   .   .   .   .   .   . 800

    Barely supported
      11-12  neighbors could easily change places
      11-12  an offshoot, tied to the rest by only 2 finds

    """

  finds = samples.clear_rows(10, 40) + "X,x,900;X,s6,1;Y,x,800;Y,s7,1"
  with_tool(() => {
    expect above_key(run_on(finds, "G01,G10 G10,X G10,Y")) == expected
  })
}

test "a tie of 10 finds, on a fifth of the graves, is an offshoot's" with scenarios {
  expected = """
    10 graves, 13 styles, 16,210 finds, 3 known relations

    Sequence 1: 10 graves
    Earliest first. Known relations favor this direction in 100% of resamples.

     #  grave  range                 next    1   2   3   4   5   6   7   8   9  10  11  12  13
     1  X        1-2  |o-        |   open  900   .   .   .   .   .   5   .   .   .   .   .   .
     2  Y        1-2  |-o        |  known  900   .   .   .   .   .   5   .   .   .   .   .   .
     3  G01        3  |  o       |   100%    . 200 400 600 400 200   .   .   .   .   .   .   .
     4  G02        4  |   o      |   100%    .   . 200 400 600 400 200   .   .   .   .   .   .
     5  G03        5  |    o     |   100%    .   .   . 200 400 600 400 200   .   .   .   .   .
     6  G04        6  |     o    |   100%    .   .   .   . 200 400 600 400 200   .   .   .   .
     7  G05        7  |      o   |   100%    .   .   .   .   . 200 400 600 400 200   .   .   .
     8  G06        8  |       o  |   100%    .   .   .   .   .   . 200 400 600 400 200   .   .
     9  G07        9  |        o |   100%    .   .   .   .   .   .   . 200 400 600 400 200   .
    10  G08       10  |         o|           .   .   .   .   .   .   .   . 200 400 600 400 200

    Barely supported
      1-2  neighbors could easily change places
      1-2  an offshoot, tied to the rest by only 10 finds

    """

  finds = samples.clear_rows(8, 40) + "X,x,900;X,s6,5;Y,x,900;Y,s6,5"
  with_tool(() => {
    expect above_key(run_on(finds, "G01,G08 X,G01 Y,G01")) == expected
  })
}

test "offshoots are listed after the weak gaps, from the top down" with scenarios {
  expected = """
    14 graves, 16 styles, 21,304 finds, 5 known relations

    Sequence 1: 14 graves
    Earliest first. Known relations favor this direction in 100% of resamples.

     #  grave  range                     next    1   2   3   4   5   6   7   8   9  10  11  12  13  14  15  16
     1  V        1-2  |o-            |   open  900   .   .   .   .   .   2   .   .   .   .   .   .   .   .   .
     2  W        1-2  |-o            |  known  700   .   .   .   .   .   1   .   .   .   .   .   .   .   .   .
     3  G01        3  |  o           |   100%    . 200 400 600 400 200   .   .   .   .   .   .   .   .   .   .
     4  G02        4  |   o          |   100%    .   . 200 400 600 400 200   .   .   .   .   .   .   .   .   .
     5  G03        5  |    o         |   100%    .   .   . 200 400 600 400 200   .   .   .   .   .   .   .   .
     6  G04        6  |     o        |   100%    .   .   .   . 200 400 600 400 200   .   .   .   .   .   .   .
     7  G05        7  |      o       |   100%    .   .   .   .   . 200 400 600 400 200   .   .   .   .   .   .
     8  G06        8  |       o      |   100%    .   .   .   .   .   . 200 400 600 400 200   .   .   .   .   .
     9  G07        9  |        o     |   100%    .   .   .   .   .   .   . 200 400 600 400 200   .   .   .   .
    10  G08       10  |         o    |   100%    .   .   .   .   .   .   .   . 200 400 600 400 200   .   .   .
    11  G09       11  |          o   |   100%    .   .   .   .   .   .   .   .   . 200 400 600 400 200   .   .
    12  G10       12  |           o  |  known    .   .   .   .   .   .   .   .   .   . 200 400 600 400 200   .
    13  X      13-14  |            o-|   open    .   .   .   .   .   .   .   .   1   .   .   .   .   .   . 900
    14  Y      13-14  |            -o|           .   .   .   .   .   .   .   .   .   .   .   .   .   .   . 800

    Barely supported
      1-2    neighbors could easily change places
      13-14  neighbors could easily change places
      1-2    an offshoot, tied to the rest by only 3 finds
      13-14  an offshoot, tied to the rest by only 1 find

    """

  finds = samples.clear_rows(10, 40) + "V,v,900;V,s6,2;W,v,700;W,s6,1;X,x,900;X,s8,1;Y,x,800"
  with_tool(() => {
    expect above_key(run_on(finds, "G01,G10 V,G01 W,G01 G10,X G10,Y")) == expected
  })
}

test "a tie of 11 finds isn't an offshoot's" with scenarios {
  expected = """
    10 graves, 13 styles, 16,061 finds, 3 known relations

    Sequence 1: 10 graves
    Earliest first. Known relations favor this direction in 100% of resamples.

     #  grave  range                 next    1   2   3   4   5   6   7   8   9  10  11  12  13
     1  G01        1  |o         |   100%  200 400 600 400 200   .   .   .   .   .   .   .   .
     2  G02        2  | o        |   100%    . 200 400 600 400 200   .   .   .   .   .   .   .
     3  G03        3  |  o       |   100%    .   . 200 400 600 400 200   .   .   .   .   .   .
     4  G04        4  |   o      |   100%    .   .   . 200 400 600 400 200   .   .   .   .   .
     5  G05        5  |    o     |   100%    .   .   .   . 200 400 600 400 200   .   .   .   .
     6  G06        6  |     o    |   100%    .   .   .   .   . 200 400 600 400 200   .   .   .
     7  G07        7  |      o   |   100%    .   .   .   .   .   . 200 400 600 400 200   .   .
     8  G08        8  |       o  |  known    .   .   .   .   .   .   . 200 400 600 400 200   .
     9  X          9  |        o |  known    .   .   .   .   .   .   .   .   .   .   5   . 750
    10  Y         10  |         o|           .   .   .   .   .   .   .   .   .   .   6   . 900

    """

  finds = samples.clear_rows(8, 40) + "X,x,750;X,s11,5;Y,x,900;Y,s11,6"
  with_tool(() => {
    expect above_key(run_on(finds, "G01,G08 G08,X X,Y")) == expected
  })
}

test "nor are two graves of nine an offshoot" with scenarios {
  expected = """
    9 graves, 12 styles, 14,404 finds, 3 known relations

    Sequence 1: 9 graves
    Earliest first. Known relations favor this direction in 100% of resamples.

    #  grave  range                next    1   2   3   4   5   6   7   8   9  10  11  12
    1  G01        1  |o        |   100%  200 400 600 400 200   .   .   .   .   .   .   .
    2  G02        2  | o       |   100%    . 200 400 600 400 200   .   .   .   .   .   .
    3  G03        3  |  o      |   100%    .   . 200 400 600 400 200   .   .   .   .   .
    4  G04        4  |   o     |   100%    .   .   . 200 400 600 400 200   .   .   .   .
    5  G05        5  |    o    |   100%    .   .   .   . 200 400 600 400 200   .   .   .
    6  G06        6  |     o   |   100%    .   .   .   .   . 200 400 600 400 200   .   .
    7  G07        7  |      o  |  known    .   .   .   .   .   . 200 400 600 400 200   .
    8  X          8  |       o |  known    .   .   .   .   .   .   .   .   .   2   . 900
    9  Y          9  |        o|           .   .   .   .   .   .   .   .   .   2   . 900

    """

  finds = samples.clear_rows(7, 40) + "X,x,900;X,s10,2;Y,x,900;Y,s10,2"
  with_tool(() => {
    expect above_key(run_on(finds, "G01,G07 G07,X X,Y")) == expected
  })
}

test "with no relations, an offshoot ranges over the whole sequence" with scenarios {
  with_tool(() => {
    write_file("odd", samples.clear_rows(12, 1) + "X,x,40\nX,s6,1\nY,x,40\nY,s7,1\n")
    report = run_command("odd").stdout
    expect report.contains(" 1  X       1-14  |o-------------|  open ")
    expect report.contains(" 2  Y       1-14  |-o------------|  open ")
    expect report.contains("  1-2  an offshoot, tied to the rest by only 2 finds\n\n")
  })
}
