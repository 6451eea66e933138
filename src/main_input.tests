// Runs the command on odd files and options.
import server/scenarios { CommandResult, run_command, write_file }
import ./main { legend, refusal, run_on, with_tool }
import ./samples

test "bad input is refused with its file and line" with scenarios {
  with_tool(() => {
    expect run_command("finds --resamples 0")
      == refusal("--resamples must be 1 to 100000 (see --help)")
    expect run_command("absent") == refusal("absent: no such file or folder")

    write_file("short", "grave,style,count\nA,bit,1\nB,bit\n")
    expect run_command("short")
      == refusal("short: line 3: a row has a different number of cells than the header")

    write_file("relations", "earlier,later\nA,\n")
    expect run_command("finds relations") == refusal("relations: line 2: a grave's name is missing")
  })
}

test "so is a relation with an unknown grave, and a wide file with no counts" with scenarios {
  with_tool(() => {
    unknown = `grave "K9" isn't in the finds file (if it's empty, list it there with no style)`
    expect run_on(samples.clear_rows(3, 40, "K1"), "K1,K3 K2,K9")
      == refusal("relations: line 3: {unknown}")

    write_file("wide", "grave,style,quantity\nA,pot,3\nB,pot,5\n")
    expect run_command("wide") == refusal(`wide: line 1: the header has no column called "count"`)
  })
}

test "a spreadsheet's export is read, whatever its separators, columns and capitals"
    with scenarios {
  expected = """
    3 graves, 2 styles, 800 finds, 1 known relation

    Sequence 1: 3 graves
    Earliest first. Known relations favor this direction in 100% of resamples.

    #  grave    range         next    1   2
    1  Алтай-3      1  |o  |  100%  200   .
    2  Алтай-2      2  | o |  100%  200 200
    3  Алтай-1      3  |  o|          . 200

    Styles in the chart
      1  pot; grey
      2  Дөрөө

    {legend}

    """

  finds = """
    \u{feff}Count;Note; Style;GRAVE
    200;;Дөрөө;Алтай-1
    100;worn;ДӨРӨӨ;Алтай-2
    ;;;
    100;; дөрөө ;алтай-2
    200;;"pot; grey";Алтай-2
    200;;"pot; grey";Алтай-3
    0;;awl;Алтай-3

    """
  with_tool(() => {
    write_file("export", finds.replace("\n", "\r\n"))
    write_file("relations", "later\tearlier\nАЛТАЙ-1\tАлтай-3\n")
    expect run_command("export relations") == CommandResult { stdout: expected }
  })
}

const stray_quote = "a cell seems to hold other rows, so a quote mark may be stray"

test "ditto marks that would swallow a row are refused, in either file" with scenarios {
  with_tool(() => {
    write_file("dittos", "grave,style,count,note\nA,x,1,robbed\nB,x,2,\"\nC,x,3,\"\nD,x,1,\n")
    expect run_command("dittos") == refusal("dittos: line 3: {stray_quote}")

    write_file("clear", samples.clear_rows(4, 40))
    write_file("relations", "earlier;later;note\nG01;G04;cut by it\nG01;G02;\"\nG02;G03;\"\n")
    expect run_command("clear relations") == refusal("relations: line 3: {stray_quote}")
  })
}

test "other notes of several lines are read" with scenarios {
  expected = """
    2 graves, 1 style, 3 finds, 0 known relations

    Sequence 1: 2 graves
    In no order: these graves are linked, but no finds or relations rank them.

    #  grave  range        next  1
    1  A        1-2  |o-|  open  1
    2  B        1-2  |-o|        2

    Barely supported
      1-2  neighbors could easily change places

    Styles in the chart
      1  x

    {legend}

    """

  finds = "grave,style,count,note\nA,x,1,\"robbed, reused,\nthen sealed\"\nB,x,2,\"\"\"\"\n"
  with_tool(() => {
    write_file("notes", finds)
    expect run_command("notes") == CommandResult { stdout: expected }
  })
}

test "a mistyped number of resamples is refused" with scenarios {
  with_tool(() => {
    expect run_command("finds --resamples 9000000000000000000")
      == refusal("--resamples must be 1 to 100000 (see --help)")
  })
}

// The options are read first, so a count that's accepted gets as far as the missing file.
fn expect_limits(option: Str, least: Int, most: Int, drawn: i128) {
  count = each(drawn, drawn % (2 * most), least - 1, least, most, most + 1, i128(1) << 63)
  expect run_command("absent {option}={count}")
    == if least <= count <= most {
      refusal("absent: no such file or folder")
    } else {
      refusal("{option} must be {least} to {most} (see --help)")
    }
}

test "only 1 to 100000 resamples are accepted" (drawn: i128) with scenarios {
  with_tool(() => expect_limits("--resamples", 1, 100_000, drawn))
}

test "only 2 to 26 phases are accepted" (drawn: i128) with scenarios {
  with_tool(() => expect_limits("--phases", 2, 26, drawn))
}

test "only a minimum of 1 to 1000 finds is accepted" (drawn: i128) with scenarios {
  with_tool(() => expect_limits("--min-finds", 1, 1000, drawn))
}

test "the help gives each option's limits" with scenarios {
  limits = each("(1 to 100000)", "(2 to 26)", "(1 to 1000)")
  with_tool(() => { expect run_command("--help").stdout.contains(limits) })
}
