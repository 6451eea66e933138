// Runs the command on surveys whose known relations settle something, or cast doubt on it.
import server/scenarios { CommandResult, run_command, write_file }
import ./main { legend, phase_legend, run_on, unlinked_note, with_tool }
import ./samples

test "relations alone make a sequence" with scenarios {
  expected = """
    5 graves, 1 style, 2 finds, 3 known relations

    Sequence 1: 4 graves
    Earliest first, by known relations alone.

    #  grave  range           next  1
    1  C          1  |o   |  known  .
    2  A          2  | o  |  known  .
    3  B        3-4  |  o-|   open  2
    4  D        3-4  |  -o|         .

    Barely supported
      3-4  neighbors could easily change places

    Styles in the chart
      1  comb

    Unplaced: 1 grave
      E  no finds, and no known relation

    {legend}

    """

  finds = "grave,style,count;A,,;B,comb,2;C,,;D,,;E,,"
  with_tool(() => {
    expect run_on(finds, "C,A A,B A,D") == CommandResult { stdout: expected }
  })
}

test "a contradiction is reported, with exit code 1" with scenarios {
  stdout = """
    3 graves, 2 styles, 120 finds, 3 known relations

    Contradiction: these relations run in a circle
      line 2  A is earlier than B
      line 4  B is earlier than A

    Unplaced: 3 graves
      A  its known relations contradict each other
      B  its known relations contradict each other
      C  linked only to graves whose relations contradict each other

    """

  stderr = "seriate: some known relations contradict each other, so their graves are unplaced\n"
  with_tool(() => {
    write_file("relations", "earlier,later\nA,B\nB,C\nB,A\n")
    expect run_command("finds relations") == CommandResult { exit_code: 1, stdout, stderr }
  })
}

test "a relation between graves of one mix orders them, and doesn't hide the direction"
    with scenarios {
  expected = """
    3 graves, 3 styles, 1,200 finds, 2 known relations

    Sequence 1: 3 graves
    Earliest first. Known relations favor this direction in 100% of resamples.

    #  grave  range          next    1   2   3
    1  A          1  |o  |  known  200 200   .
    2  C          2  | o |   100%  200 200   .
    3  B          3  |  o|           . 200 200

    Styles in the chart
      1  x
      2  y
      3  z

    {legend}

    """

  finds = "grave,style,count;A,x,200;A,y,200;B,y,200;B,z,200;C,x,200;C,y,200"
  with_tool(() => {
    expect run_on(finds, "A,B A,C") == CommandResult { stdout: expected }
  })
}

test "nor do such relations outweigh one that gives it" with scenarios {
  expected = """
    7 graves, 4 styles, 2,000 finds, 3 known relations

    Sequence 1: 7 graves
    Earliest first. Known relations favor this direction in 100% of resamples.

    #  grave  range              next    1   2   3   4
    1  A          1  |o      |  known  200   .   .   .
    2  B          2  | o     |   100%  200 200   .   .
    3  C          3  |  o    |   100%    . 200 200   .
    4  D          4  |   o   |   100%    .   . 200 200
    5  T3         5  |    o  |  known    .   .   . 200
    6  T1         6  |     o |  known    .   .   . 200
    7  T2         7  |      o|           .   .   . 200

    Barely supported
      1-7  only relations between close graves give the direction

    Styles in the chart
      1  w
      2  x
      3  y
      4  z

    {legend}

    """

  finds = """
    grave,style,count
    A,w,200;B,w,200;B,x,200;C,x,200;C,y,200;D,y,200;D,z,200;T1,z,200;T2,z,200;T3,z,200
    """
  with_tool(() => {
    expect run_on(finds, "A,B T3,T1 T1,T2") == CommandResult { stdout: expected }
  })
}

test "a direction is doubted unless it rests on graves a quarter of the cluster apart"
    with scenarios {
  expected = """
    17 graves, 25 styles, 30,600 finds, 2 known relations

    Sequence 1: 9 graves
    Earliest first. Known relations favor this direction in 100% of resamples.

    #  grave  range               next    1   2   3   4   5   6   7   8   9  10  11  12  13
    1  A9         1  |o        |  100%  200 400 600 400 200   .   .   .   .   .   .   .   .
    2  A8         2  | o       |  100%    . 200 400 600 400 200   .   .   .   .   .   .   .
    3  A7         3  |  o      |  100%    .   . 200 400 600 400 200   .   .   .   .   .   .
    4  A6         4  |   o     |  100%    .   .   . 200 400 600 400 200   .   .   .   .   .
    5  A5         5  |    o    |  100%    .   .   .   . 200 400 600 400 200   .   .   .   .
    6  A4         6  |     o   |  100%    .   .   .   .   . 200 400 600 400 200   .   .   .
    7  A3         7  |      o  |  100%    .   .   .   .   .   . 200 400 600 400 200   .   .
    8  A2         8  |       o |  100%    .   .   .   .   .   .   . 200 400 600 400 200   .
    9  A1         9  |        o|          .   .   .   .   .   .   .   . 200 400 600 400 200

    Barely supported
      1-9  only relations between close graves give the direction

    Styles in the chart
      1   a13
      2   a12
      3   a11
      4   a10
      5   a9
      6   a8
      7   a7
      8   a6
      9   a5
      10  a4
      11  a3
      12  a2
      13  a1

    Sequence 2: 8 graves
    Earliest first. Known relations favor this direction in 100% of resamples.

    #  grave  range              next    1   2   3   4   5   6   7   8   9  10  11  12
    1  B1         1  |o       |  100%  200 400 600 400 200   .   .   .   .   .   .   .
    2  B2         2  | o      |  100%    . 200 400 600 400 200   .   .   .   .   .   .
    3  B3         3  |  o     |  100%    .   . 200 400 600 400 200   .   .   .   .   .
    4  B4         4  |   o    |  100%    .   .   . 200 400 600 400 200   .   .   .   .
    5  B5         5  |    o   |  100%    .   .   .   . 200 400 600 400 200   .   .   .
    6  B6         6  |     o  |  100%    .   .   .   .   . 200 400 600 400 200   .   .
    7  B7         7  |      o |  100%    .   .   .   .   .   . 200 400 600 400 200   .
    8  B8         8  |       o|          .   .   .   .   .   .   . 200 400 600 400 200

    Styles in the chart
      1   b1
      2   b2
      3   b3
      4   b4
      5   b5
      6   b6
      7   b7
      8   b8
      9   b9
      10  b10
      11  b11
      12  b12

    {legend}

    {unlinked_note}

    """

  finds = samples.clear_rows(9, 40, "A1", "a") + samples.chain_rows(8, 40, "B1", "b")
  with_tool(() => {
    expect run_on(finds, "A6,A4 B4,B6") == CommandResult { stdout: expected }
  })
}

test "a pit with one sherd from the grave that it cuts doesn't give a sure direction"
    with scenarios {
  with_tool(() => {
    report = run_on(samples.clear_rows(12) + "P,s6,1", "G06,P").stdout
    expect report.contains("  1-13  only relations between close graves give the direction\n")
  })
}

test "each relation that the styles disagree with is listed once" with scenarios {
  expected = """
    7 graves, 11 styles, 12,600 finds, 4 known relations

    Sequence 1: 7 graves
    Earliest first. Known relations favor this direction in 100% of resamples.

    #  grave  range              next    1   2   3   4   5   6   7   8   9  10  11
    1  G7         1  |o      |   100%  200 400 600 400 200   .   .   .   .   .   .
    2  G5         2  | o     |  known    .   . 200 400 600 400 200   .   .   .   .
    3  G6         3  |  o    |   100%    . 200 400 600 400 200   .   .   .   .   .
    4  G4         4  |   o   |   100%    .   .   . 200 400 600 400 200   .   .   .
    5  G2         5  |    o  |  known    .   .   .   .   . 200 400 600 400 200   .
    6  G3         6  |     o |   100%    .   .   .   . 200 400 600 400 200   .   .
    7  G1         7  |      o|           .   .   .   .   .   . 200 400 600 400 200

    Barely supported
      2-3  the styles would put G6 before G5
      5-6  the styles would put G3 before G2

    Styles in the chart
      1   s11
      2   s10
      3   s9
      4   s8
      5   s7
      6   s6
      7   s5
      8   s4
      9   s3
      10  s2
      11  s1

    {legend}

    """

  finds = samples.clear_rows(7, 40, "G1")
  with_tool(() => {
    expect run_on(finds, "G2,G3 G5,G6 G7,G1 G2,G3") == CommandResult { stdout: expected }
  })
}

test "graves that nothing dates don't make another firm" with scenarios {
  expected = """
    11 graves, 10 styles, 9,009 finds, 7 known relations

    Sequence 1: 6 graves
    Earliest first. Known relations favor this direction in 100% of resamples.

    #  grave  phase     range            next    1   2   3   4   5   6   7 8   9  10
    1  G1     1a            1  |o     |  100%  200 400 600 400 200   .   . .   .   .
    2  G2     1a            2  | o    |  100%    . 200 400 600 400 200   . .   .   .
    3  G3     1b          3-4  |  o-  |  100%    .   . 200 400 600 400 200 .   .   .
    4  G4     1b          4-5  |   o- |  open    .   .   . 200 400 600 400 . 200   .
    5  X      1b (a-b)    2-6  | ---o-|  open    .   .   .   .   .   .   . 9   .   .
    6  G5     1b          5-6  |    -o|          .   .   .   . 200 400 600 . 400 200

    Phases
      1a  1-2  2 of 2 firm  marked by s3, s2
      1b  3-6  3 of 4 firm  marked by s6, s5, s7, s8

    Barely supported
      4-6  neighbors could easily change places

    Styles in the chart
      1   s1
      2   s2
      3   s3
      4   s4
      5   s5
      6   s6
      7   s7
      8   own
      9   s8
      10  s9

    Unplaced: 5 graves
      E1  no finds, under the minimum of 3
      E2  no finds, under the minimum of 3
      E3  no finds, under the minimum of 3
      E4  no finds, under the minimum of 3
      E5  no finds, under the minimum of 3

    {phase_legend}

    """

  finds = samples.clear_rows(5, 40, "G1") + "X,own,9;E1,,;E2,,;E3,,;E4,,;E5,,"
  with_tool(() => {
    expect run_on(
      finds,
      "G1,G5 G1,X E1,X E2,X E3,X E4,X E5,X",
      "--min-finds 3 --phases 2 --resamples 5000",
    ) == CommandResult { stdout: expected }
  })
}
