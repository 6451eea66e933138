// Runs the command on surveys that have something to list as barely supported.
import server/scenarios { CommandResult }
import ./main { legend, phase_legend, run_on, with_tool }
import ./samples

test "a link that hangs on one find is listed, though every resample agrees" with scenarios {
  expected = """
    4 graves, 4 styles, 4,801 finds, 3 known relations

    Sequence 1: 4 graves
    Earliest first. Known relations favor this direction in 100% of resamples.

    #  grave  range           next    1   2   3   4
    1  A1         1  |o   |  known  900 300   .   .
    2  A2         2  | o  |   100%  300 900   1   .
    3  B1         3  |  o |  known    .   . 900 300
    4  B2         4  |   o|           .   . 300 900

    Barely supported
      2-3  no more than one find ties the graves above to those below

    Styles in the chart
      1  a
      2  b
      3  c
      4  d

    {legend}

    """

  finds = """
    grave,style,count
    A1,a,900;A1,b,300;A2,a,300;A2,b,900;A2,c,1;B1,c,900;B1,d,300;B2,c,300;B2,d,900
    """
  with_tool(() => {
    expect run_on(finds, "A1,A2 B1,B2 A1,B2") == CommandResult { stdout: expected }
  })
}

test "doubts are listed by kind, and not by position" with scenarios {
  expected = """
    12 graves, 15 styles, 19,702 finds, 4 known relations

    Sequence 1: 12 graves
    Earliest first. Known relations favor this direction in 100% of resamples.

     #  grave  phase     range                   next    1   2   3   4   5   6   7   8   9  10  11  12  13  14  15
     1  G01    1a (a-b)      1  |o           |   100%  200 400 600 400 200   .   .   .   .   .   .   .   .   .   .
     2  G02    1a (a-b)      2  | o          |   100%    . 200 400 600 400 200   .   .   .   .   .   .   .   .   .
     3  G03    1a (a-b)      3  |  o         |   100%    .   . 200 400 600 400 200   .   .   .   .   .   .   .   .
     4  G04    1a (a-b)      4  |   o        |   100%    .   .   . 200 400 600 400 200   .   .   .   .   .   .   .
     5  G06    1b (a-b)      5  |    o       |  known    .   .   .   .   . 200 400 600 400 200   .   .   .   .   .
     6  G05    1b (a-b)      6  |     o      |   100%    .   .   .   . 200 400 600 400 200   .   .   .   .   .   .
     7  G07    1b (a-b)      7  |      o     |   100%    .   .   .   .   .   . 200 400 600 400 200   .   .   .   .
     8  G08    1b (a-b)      8  |       o    |   100%    .   .   .   .   .   .   . 200 400 600 400 200   .   .   .
     9  G09    1b (a-b)      9  |        o   |   100%    .   .   .   .   .   .   .   . 200 400 600 400 200   .   .
    10  G10    1b (a-b)     10  |         o  |  known    .   .   .   .   .   .   .   .   . 200 400 600 400 200   .
    11  X      1b (a-b)  11-12  |          o-|   open    .   .   .   .   .   1   .   .   .   .   .   .   .   . 900
    12  Y      1b (a-b)  11-12  |          -o|           .   .   .   .   .   .   1   .   .   .   .   .   .   . 800

    Phases
      1a  1-4   0 of 4 firm  marked by s4, s5, s3, s6, s2
      1b  5-12  0 of 8 firm  marked by s9, s10, s8, s11, s7 and 2 more

    Barely supported
      1-12   with under 100 resamples, the ranges and percentages may be chance
      11-12  neighbors could easily change places
      1-4    phase 1a has few firm graves
      5-12   phase 1b has few firm graves
      11-12  an offshoot, tied to the rest by only 2 finds
      5-6    the styles would put G05 before G06

    Styles in the chart
      1   s1
      2   s2
      3   s3
      4   s4
      5   s5
      6   s6
      7   s7
      8   s8
      9   s9
      10  s10
      11  s11
      12  s12
      13  s13
      14  s14
      15  x

    {phase_legend}

    """

  finds = samples.clear_rows(10, 40) + "X,x,900;X,s6,1;Y,x,800;Y,s7,1"
  with_tool(() => {
    expect run_on(finds, "G01,G10 G06,G05 G10,X G10,Y", "--phases 2 --resamples 99")
      == CommandResult { stdout: expected }
  })
}
