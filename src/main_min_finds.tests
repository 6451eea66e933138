// Runs the command with --min-finds.
import server/scenarios { CommandResult }
import ./main { legend, phase_legend, run_on, unlinked_note, with_tool }
import ./samples

test "graves with too few finds are listed, and not charted" with scenarios {
  expected = """
    7 graves, 9 styles, 7,203 finds, 1 known relation

    Sequence 1: 4 graves
    Earliest first. Known relations favor this direction in 100% of resamples.

    #  grave  range          next    1   2   3   4   5   6   7   8
    1  K1         1  |o   |  100%  200 400 600 400 200   .   .   .
    2  K2         2  | o  |  100%    . 200 400 600 400 200   .   .
    3  K3         3  |  o |  100%    .   . 200 400 600 400 200   .
    4  K4         4  |   o|          .   .   . 200 400 600 400 200

    Styles in the chart
      1  s1
      2  s2
      3  s3
      4  s4
      5  s5
      6  s6
      7  s7
      8  s8

    Unplaced: 3 graves
      A9  only 1 find, under the minimum of 3
      E   no finds, under the minimum of 3
      L1  only 2 finds, under the minimum of 3

    {legend}

    """

  finds = samples.clear_rows(4, 40, "K1") + "A9,s8,1;L1,s1,1;L1,bead,1;E,,"
  with_tool(() => {
    expect run_on(finds, "K1,K4", "--min-finds 3") == CommandResult { stdout: expected }
  })
}

test "all of a grave's rows count toward the minimum" with scenarios {
  expected = """
    5 graves, 8 styles, 7,399 finds, 1 known relation

    Sequence 1: 4 graves
    Earliest first. Known relations favor this direction in 100% of resamples.

    #  grave  range          next    1   2   3   4   5   6   7  8
    1  K1         1  |o   |  100%  200 400 600 400 200   .   .  .
    2  K2         2  | o  |  100%    . 200 400 600 400 200   .  .
    3  K3         3  |  o |  100%    .   . 200 400 600 400 200  .
    4  K4         4  |   o|          .   .   .   . 100 300 550 50

    Styles in the chart
      1  s1
      2  s2
      3  s3
      4  s4
      5  s5
      6  s6
      7  s7
      8  gold foil

    Unplaced: 1 grave
      K5  only 999 finds, under the minimum of 1000

    {legend}

    """

  finds = samples.clear_rows(3, 40, "K1")
    + "K4,s5,100;K4,s6,300;K4,s7,250;K4,gold foil,50;K5,s6,99;K5,s7,900;K4,s7,300"
  with_tool(() => {
    expect run_on(finds, "K1,K3", "--min-finds 1000") == CommandResult { stdout: expected }
  })
}

test "a left-out grave's finds link no sequences" with scenarios {
  expected = """
    10 graves, 17 styles, 16,204 finds, 2 known relations

    Sequence 1: 5 graves
    Earliest first. Known relations favor this direction in 100% of resamples.

    #  grave  range           next    1   2   3   4   5   6   7   8   9
    1  A1         1  |o    |  100%  200 400 600 400 200   .   .   .   .
    2  A2         2  | o   |  100%    . 200 400 600 400 200   .   .   .
    3  A3         3  |  o  |  100%    .   . 200 400 600 400 200   .   .
    4  A4         4  |   o |  100%    .   .   . 200 400 600 400 200   .
    5  A5         5  |    o|          .   .   .   . 200 400 600 400 200

    Styles in the chart
      1  a1
      2  a2
      3  a3
      4  a4
      5  a5
      6  a6
      7  a7
      8  a8
      9  a9

    Sequence 2: 4 graves
    Earliest first. Known relations favor this direction in 100% of resamples.

    #  grave  range          next    1   2   3   4   5   6   7   8
    1  B1         1  |o   |  100%  200 400 600 400 200   .   .   .
    2  B2         2  | o  |  100%    . 200 400 600 400 200   .   .
    3  B3         3  |  o |  100%    .   . 200 400 600 400 200   .
    4  B4         4  |   o|          .   .   . 200 400 600 400 200

    Styles in the chart
      1  b1
      2  b2
      3  b3
      4  b4
      5  b5
      6  b6
      7  b7
      8  b8

    Unplaced: 1 grave
      M  only 4 finds, under the minimum of 5

    {legend}

    {unlinked_note}

    """

  finds =
    samples.clear_rows(5, 40, "A1", "a") + samples.chain_rows(4, 40, "B1", "b") + "M,a9,2;M,b1,2"
  with_tool(() => {
    expect run_on(finds, "A1,A5 B1,B4", "--min-finds 5") == CommandResult { stdout: expected }
  })
}

test "a left-out grave plays no part in phases" with scenarios {
  expected = """
    8 graves, 10 styles, 10,804 finds, 1 known relation

    Sequence 1: 6 graves
    Earliest first. Known relations favor this direction in 100% of resamples.

    #  grave  phase  range            next    1   2   3   4   5   6   7   8   9  10
    1  K1     1a         1  |o     |  100%  200 400 600 400 200   .   .   .   .   .
    2  K2     1a         2  | o    |  100%    . 200 400 600 400 200   .   .   .   .
    3  K3     1a         3  |  o   |  100%    .   . 200 400 600 400 200   .   .   .
    4  K4     1b         4  |   o  |  100%    .   .   . 200 400 600 400 200   .   .
    5  K5     1b         5  |    o |  100%    .   .   .   . 200 400 600 400 200   .
    6  K6     1b         6  |     o|          .   .   .   .   . 200 400 600 400 200

    Phases
      1a  1-3  3 of 3 firm  marked by s4, s3, s5, s2
      1b  4-6  3 of 3 firm  marked by s7, s6, s8, s9

    Styles in the chart
      1   s1
      2   s2
      3   s3
      4   s4
      5   s5
      6   s6
      7   s7
      8   s8
      9   s9
      10  s10

    Unplaced: 2 graves
      P1  only 2 finds, under the minimum of 3
      P2  only 2 finds, under the minimum of 3

    {phase_legend}

    """

  finds = samples.clear_rows(6, 40, "K1") + "P1,s1,1;P1,s10,1;P2,s1,2"
  with_tool(() => {
    expect run_on(finds, "K1,K6", "--min-finds 3 --phases 2") == CommandResult { stdout: expected }
  })
}

test "leaving out every grave is no failure" with scenarios {
  expected = """
    3 graves, 2 styles, 4 finds, 0 known relations

    Unplaced: 3 graves
      A  only 3 finds, under the minimum of 10
      B  only 1 find, under the minimum of 10
      C  no finds, under the minimum of 10

    """

  finds = "grave,style,count;A,pot,1;A,bit,2;B,pot,1;C,,"
  with_tool(() => {
    expect run_on(finds, "", "--min-finds 10") == CommandResult { stdout: expected }
  })
}

test "a circle through a left-out grave is still a contradiction" with scenarios {
  expected = """
    2 graves, 1 style, 7 finds, 2 known relations

    Contradiction: these relations run in a circle
      line 2  A is earlier than L
      line 3  L is earlier than A

    Unplaced: 2 graves
      A  its known relations contradict each other
      L  only 2 finds, under the minimum of 3

    """

  with_tool(() => {
    run = run_on("grave,style,count;A,pot,5;L,pot,2", "A,L L,A", "--min-finds 3")
    expect run.stdout == expected and run.exit_code == 1
  })
}

test "a grave is told apart if it shares styles only with left-out graves" with scenarios {
  expected = """
    8 graves, 12 styles, 7,218 finds, 1 known relation

    Sequence 1: 4 graves
    Earliest first. Known relations favor this direction in 100% of resamples.

    #  grave  range          next    1   2   3 4   5   6   7   8   9
    1  K1         1  |o   |  100%  200 400 600 . 400 200   .   .   .
    2  K2         2  | o  |  100%    . 200 400 3 600 400 200   .   .
    3  K3         3  |  o |  100%    .   . 200 . 400 600 400 200   .
    4  K4         4  |   o|          .   .   . . 200 400 600 400 200

    Styles in the chart
      1  s1
      2  s2
      3  s3
      4  bead
      5  s4
      6  s5
      7  s6
      8  s7
      9  s8

    Unplaced: 4 graves
      P  only 2 finds, under the minimum of 4
      Q  shares styles only with graves that are left out
      R  shares no style, and has no known relation
      S  only 2 finds, under the minimum of 4

    {legend}

    """

  finds = samples.clear_rows(4, 40, "K1") + "K2,bead,3;P,bead,1;P,cup,1;Q,cup,7;R,toggle,4;S,awl,2"
  with_tool(() => {
    expect run_on(finds, "K1,K4", "--min-finds 4") == CommandResult { stdout: expected }
  })
}

test "or if its relations lead only to graves that can't be placed" with scenarios {
  expected = """
    Unplaced: 5 graves
      A  linked only to graves that are left out
      B  linked only to graves that are left out or whose relations contradict each other
      D  its known relations contradict each other
      L  only 1 find, under the minimum of 2
      M  no finds, under the minimum of 2

    """

  with_tool(() => {
    run = run_on("grave,style;A,a;A,a;B,b;B,b;D,b;D,b;L,a;M,", "A,L B,M D,D", "--min-finds 2")
    expect run.stdout.ends_with(expected)
  })
}

test "each of three lone graves is given its own reason" with scenarios {
  expected = """
    7 graves, 4 styles, 11 finds, 5 known relations

    Contradiction: these relations run in a circle
      line 5  D is earlier than D

    Contradiction: these relations run in a circle
      line 6  F is earlier than F

    Unplaced: 7 graves
      A  linked only to graves that are left out
      B  linked only to graves that are left out or whose relations contradict each other
      C  linked only to graves whose relations contradict each other
      D  its known relations contradict each other
      F  its known relations contradict each other
      L  only 1 find, under the minimum of 2
      M  no finds, under the minimum of 2

    """

  finds = "grave,style,count;A,a,2;B,b,2;C,d,2;D,d,2;F,f,2;L,a,1;M,,"
  with_tool(() => {
    run = run_on(finds, "A,L B,M M,F D,D F,F", "--min-finds 2")
    expect run.stdout == expected and run.exit_code == 1
  })
}

test "a chain of relations through a left-out grave gives the direction" with scenarios {
  expected = """
    5 graves, 8 styles, 7,201 finds, 2 known relations

    Sequence 1: 4 graves
    Earliest first. Known relations favor this direction in 100% of resamples.

    #  grave  range          next    1   2   3   4   5   6   7   8
    1  K4         1  |o   |  100%  200 400 600 400 200   .   .   .
    2  K3         2  | o  |  100%    . 200 400 600 400 200   .   .
    3  K2         3  |  o |  100%    .   . 200 400 600 400 200   .
    4  K1         4  |   o|          .   .   . 200 400 600 400 200

    Styles in the chart
      1  s8
      2  s7
      3  s6
      4  s5
      5  s4
      6  s3
      7  s2
      8  s1

    Unplaced: 1 grave
      L  only 1 find, under the minimum of 2

    {legend}

    """

  finds = samples.clear_rows(4, 40, "K1") + "L,s4,1"
  with_tool(() => {
    expect run_on(finds, "K4,L L,K1", "--min-finds 2") == CommandResult { stdout: expected }
  })
}
