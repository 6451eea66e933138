// Runs the command with --phases.
import server/scenarios
import ./main { phase_legend, run_on, unlinked_note, with_tool }
import ./samples

test "a sequence is divided into phases" with scenarios {
  expected = """
    9 graves, 7 styles, 11,405 finds, 1 known relation

    Sequence 1: 9 graves
    Earliest first. Known relations favor this direction in 100% of resamples.

    #  grave  phase  range               next    1   2   3 4   5   6   7
    1  K1     1a         1  |o        |  100%  900 300   . .   .   .   .
    2  K2     1a         2  | o       |  100%  500 700 100 .   .   .   .
    3  K3     1b         3  |  o      |  100%    . 200 900 . 200   .   .
    4  K4     1b         4  |   o     |  100%    .   . 800 . 500   .   .
    5  K5     1b         5  |    o    |  100%    .   . 400 5 900   .   .
    6  K6     1b         6  |     o   |  100%    .   . 100 . 900 200   .
    7  K7     1c         7  |      o  |  100%    .   .   . . 200 900 300
    8  K8     1c         8  |       o |  100%    .   .   . .   . 600 700
    9  K9     1c         9  |        o|          .   .   . .   . 200 900

    Phases
      1a  1-2  2 of 2 firm  marked by bone cheekpiece, cord pot
      1b  3-6  4 of 4 firm  marked by red beaker, bronze bit
      1c  7-9  3 of 3 firm  marked by stirrup, iron bit

    Styles in the chart
      1  bone cheekpiece
      2  cord pot
      3  bronze bit
      4  gold foil
      5  red beaker
      6  iron bit
      7  stirrup

    {phase_legend}

    """

  finds = """
    grave,style,count
    K1,bone cheekpiece,900;K1,cord pot,300;K2,bone cheekpiece,500;K2,cord pot,700
    K2,bronze bit,100;K3,cord pot,200;K3,bronze bit,900;K3,red beaker,200;K4,bronze bit,800
    K4,red beaker,500;K5,bronze bit,400;K5,red beaker,900;K5,gold foil,5;K6,bronze bit,100
    K6,red beaker,900;K6,iron bit,200;K7,red beaker,200;K7,iron bit,900;K7,stirrup,300
    K8,iron bit,600;K8,stirrup,700;K9,iron bit,200;K9,stirrup,900
    """
  with_tool(() => {
    run = run_on(finds, "K1,K9", "--phases 3")
    expect run.stdout == expected and run.exit_code == 0
  })
}

test "equal sums go to the earlier cut, and phases are named though the direction is unknown"
    with scenarios {
  expected = """
    5 graves, 9 styles, 9,000 finds, 0 known relations

    Sequence 1: 5 graves
    Direction unknown: no known relation says which end of the styles is earlier.

    #  grave  phase  range           next    1   2   3   4   5   6   7   8   9
    1  G01    1a         1  |o    |  100%  200 400 600 400 200   .   .   .   .
    2  G02    1a         2  | o   |  100%    . 200 400 600 400 200   .   .   .
    3  G03    1b         3  |  o  |  100%    .   . 200 400 600 400 200   .   .
    4  G04    1b         4  |   o |  100%    .   .   . 200 400 600 400 200   .
    5  G05    1b         5  |    o|          .   .   .   . 200 400 600 400 200

    Phases
      1a  1-2  2 of 2 firm  marked by s3, s2
      1b  3-5  3 of 3 firm  marked by s6, s5, s7, s8

    Styles in the chart
      1  s1
      2  s2
      3  s3
      4  s4
      5  s5
      6  s6
      7  s7
      8  s8
      9  s9

    {phase_legend}

    """

  finds = samples.clear_rows(5, 40)
  with_tool(() => {
    run = run_on(finds, "", "--phases 2")
    expect run.stdout == expected and run.exit_code == 0
  })
}

test "a sequence gets as many phases as it allows, which may be none" with scenarios {
  expected = """
    11 graves, 12 styles, 12,609 finds, 3 known relations

    Sequence 1: 8 graves
    Earliest first. Known relations favor this direction in 100% of resamples.

    #  grave  phase  range               next    1   2   3   4   5   6   7   8   9  10
    1  G01    1a         1  |o       |   100%  200 400 600 400 200   .   .   .   .   .
    2  G02    1a         2  | o      |   100%    . 200 400 600 400 200   .   .   .   .
    3  G03b   1b       3-4  |  o-    |   open    .   . 200 400 600 400 200   .   .   .
    4  G03    1b       3-4  |  -o    |   100%    .   . 200 400 600 400 200   .   .   .
    5  G04    1b         5  |    o   |   100%    .   .   . 200 400 600 400 200   .   .
    6  G05    1c         6  |     o  |  known    .   .   .   . 200 400 600 400 200   .
    7  E      1c         7  |      o |  known    .   .   .   .   .   .   .   .   .   .
    8  G06    1c         8  |       o|           .   .   .   .   . 200 400 600 400 200

    Phases
      1a  1-2  2 of 2 firm  marked by s3, s2
      1b  3-5  3 of 3 firm  marked by s5
      1c  6-8  3 of 3 firm  marked by s8, s9

    Barely supported
      3-4  neighbors could easily change places

    Styles in the chart
      1   s1
      2   s2
      3   s3
      4   s4
      5   s5
      6   s6
      7   s7
      8   s8
      9   s9
      10  s10

    Sequence 2: 2 graves
    In no order: these graves are linked, but no finds or relations rank them.

    #  grave  range        next  1
    1  T1       1-2  |o-|  open  3
    2  T2       1-2  |-o|        5

    No phases: nothing divides this sequence.

    Barely supported
      1-2  neighbors could easily change places

    Styles in the chart
      1  cup

    Unplaced: 1 grave
      U  shares no style, and has no known relation

    {phase_legend}

    {unlinked_note}

    """

  finds = samples.clear_rows(6, 40) + """
    G03b,s3,200;G03b,s4,400;G03b,s5,600;G03b,s6,400;G03b,s7,200;E,,;T1,cup,3;T2,cup,5;U,comb,1
    """
  with_tool(() => {
    run = run_on(finds, "G01,G06 G05,E E,G06", "--phases 26")
    expect run.stdout == expected and run.exit_code == 0
  })
}

test "with too few resamples, every phase is barely supported" with scenarios {
  expected = """
    6 graves, 10 styles, 10,800 finds, 1 known relation

    Sequence 1: 6 graves
    Earliest first. Known relations favor this direction in 100% of resamples.

    #  grave  phase     range            next    1   2   3   4   5   6   7   8   9  10
    1  G01    1a (a-c)      1  |o     |  100%  200 400 600 400 200   .   .   .   .   .
    2  G02    1a (a-c)      2  | o    |  100%    . 200 400 600 400 200   .   .   .   .
    3  G03    1b (a-c)      3  |  o   |  100%    .   . 200 400 600 400 200   .   .   .
    4  G04    1b (a-c)      4  |   o  |  100%    .   .   . 200 400 600 400 200   .   .
    5  G05    1c (a-c)      5  |    o |  100%    .   .   .   . 200 400 600 400 200   .
    6  G06    1c (a-c)      6  |     o|          .   .   .   .   . 200 400 600 400 200

    Phases
      1a  1-2  0 of 2 firm  marked by s3, s2
      1b  3-4  0 of 2 firm  no style marks it
      1c  5-6  0 of 2 firm  marked by s8, s9

    Barely supported
      1-6  with under 100 resamples, the ranges and percentages may be chance
      1-2  phase 1a has few firm graves
      3-4  phase 1b has few firm graves
      5-6  phase 1c has few firm graves

    Styles in the chart
      1   s1
      2   s2
      3   s3
      4   s4
      5   s5
      6   s6
      7   s7
      8   s8
      9   s9
      10  s10

    {phase_legend}

    """

  finds = samples.clear_rows(6, 40)
  with_tool(() => {
    run = run_on(finds, "G01,G06", "--phases 3 --resamples 99")
    expect run.stdout == expected and run.exit_code == 0
  })
}

test "an offshoot could be in any phase, and a third of the graves is enough to be firm"
    with scenarios {
  expected = """
    12 graves, 15 styles, 19,702 finds, 1 known relation

    Sequence 1: 12 graves
    Earliest first. Known relations favor this direction in 100% of resamples.

     #  grave  phase     range                  next    1   2   3   4   5   6   7   8   9  10  11  12  13  14  15
     1  X      1a (a-c)   1-12  |o-----------|  open  900   .   .   .   .   .   1   .   .   .   .   .   .   .   .
     2  Y      1a (a-c)   1-12  |-o----------|  open  800   .   .   .   .   .   .   1   .   .   .   .   .   .   .
     3  G01    1a          1-3  |--o         |  100%    . 200 400 600 400 200   .   .   .   .   .   .   .   .   .
     4  G02    1a          2-4  | --o        |  100%    .   . 200 400 600 400 200   .   .   .   .   .   .   .   .
     5  G03    1a          3-5  |  --o       |  100%    .   .   . 200 400 600 400 200   .   .   .   .   .   .   .
     6  G04    1b (a-b)    4-6  |   --o      |  100%    .   .   .   . 200 400 600 400 200   .   .   .   .   .   .
     7  G05    1b (a-b)    5-7  |    --o     |  100%    .   .   .   .   . 200 400 600 400 200   .   .   .   .   .
     8  G06    1b          6-8  |     --o    |  100%    .   .   .   .   .   . 200 400 600 400 200   .   .   .   .
     9  G07    1b          7-9  |      --o   |  100%    .   .   .   .   .   .   . 200 400 600 400 200   .   .   .
    10  G08    1c (b-c)   8-10  |       --o  |  100%    .   .   .   .   .   .   .   . 200 400 600 400 200   .   .
    11  G09    1c (b-c)   9-11  |        --o |  100%    .   .   .   .   .   .   .   .   . 200 400 600 400 200   .
    12  G10    1c        10-12  |         --o|          .   .   .   .   .   .   .   .   .   . 200 400 600 400 200

    Phases
      1a  1-5    3 of 5 firm  marked by s4, s3, s5, s2
      1b  6-9    2 of 4 firm  marked by s7, s8, s6, s9
      1c  10-12  1 of 3 firm  marked by s11, s10, s12, s13

    Barely supported
      1-3  neighbors could easily change places
      1-2  an offshoot, tied to the rest by only 2 finds

    Styles in the chart
      1   x
      2   s1
      3   s2
      4   s3
      5   s4
      6   s5
      7   s6
      8   s7
      9   s8
      10  s9
      11  s10
      12  s11
      13  s12
      14  s13
      15  s14

    {phase_legend}

    """

  finds = samples.clear_rows(10, 40) + "X,x,900;X,s6,1;Y,x,800;Y,s7,1"
  with_tool(() => {
    run = run_on(finds, "G01,G10", "--phases 3 --resamples 5000")
    expect run.stdout == expected and run.exit_code == 0
  })
}

test "each sequence has its own phases, and only five of a phase's styles are named"
    with scenarios {
  expected = """
    10 graves, 17 styles, 14,100 finds, 4 known relations

    Contradiction: these relations run in a circle
      line 4  C1 is earlier than C2
      line 5  C2 is earlier than C1

    Sequence 1: 4 graves
    Earliest first. Known relations favor this direction in 100% of resamples.

    #  grave  phase  range          next    1   2   3   4   5   6   7   8   9
    1  A1     1a         1  |o   |  100%  300 300 300 300 300 300 300   .   .
    2  A2     1a         2  | o  |  100%  150 200 250 300 350 400 450 400   .
    3  A3     1b         3  |  o |  100%    .   .   .   .   .   .   . 800 400
    4  A4     1b         4  |   o|          .   .   .   .   .   .   . 200 900

    Phases
      1a  1-2  2 of 2 firm  marked by a7, a6, a5, a4, a3 and 2 more
      1b  3-4  2 of 2 firm  marked by n, m

    Styles in the chart
      1  a1
      2  a2
      3  a3
      4  a4
      5  a5
      6  a6
      7  a7
      8  m
      9  n

    Sequence 2: 4 graves
    Earliest first. Known relations favor this direction in 100% of resamples.

    #  grave  phase  range          next    1   2   3   4   5   6   7   8
    1  B04    2a         1  |o   |  100%  200 400 600 400 200   .   .   .
    2  B03    2a         2  | o  |  100%    . 200 400 600 400 200   .   .
    3  B02    2b         3  |  o |  100%    .   . 200 400 600 400 200   .
    4  B01    2b         4  |   o|          .   .   . 200 400 600 400 200

    Phases
      2a  1-2  2 of 2 firm  marked by b6, b7
      2b  3-4  2 of 2 firm  marked by b3, b2

    Styles in the chart
      1  b8
      2  b7
      3  b6
      4  b5
      5  b4
      6  b3
      7  b2
      8  b1

    Unplaced: 2 graves
      C1  its known relations contradict each other
      C2  its known relations contradict each other

    {phase_legend}

    {unlinked_note}

    """

  first = """
    grave,style,count
    A1,a1,300;A1,a2,300;A1,a3,300;A1,a4,300;A1,a5,300;A1,a6,300;A1,a7,300;A2,a1,150;A2,a2,200
    A2,a3,250;A2,a4,300;A2,a5,350;A2,a6,400;A2,a7,450;A2,m,400;A3,m,800;A3,n,400;A4,m,200
    A4,n,900
    """
  finds = "{first};" + samples.chain_rows(4, 40, "B01", "b") + "C1,,;C2,,"
  with_tool(() => {
    run = run_on(finds, "A1,A4 B04,B01 C1,C2 C2,C1", "--phases 2")
    expect run.stdout == expected and run.exit_code == 1
  })
}
