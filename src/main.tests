// These tests run the real main on a simulated machine.
import server/scenarios { CommandResult, check_all_or_nothing, read_file_bytes, run_command }
import ./csv_line

fn with_tool(scene: fn()) {
  scenarios.run(main, autostart: false, files: [("in", "sauce, pasta*2\n\nmilk\n")], scene)
}

fn refusal(exit_code: Int, message: Str) -> CommandResult {
  CommandResult { exit_code, stderr: "baskets: {message}\n" }
}

test "baskets come back in the standard order" with scenarios {
  with_tool(() => {
    expect run_command("pack in -o packed").exit_code == 0
    expect run_command("unpack packed") == CommandResult { stdout: "pasta*2, sauce\n\nmilk\n" }
  })
}

// Lines that all differ, and are as they would be printed. They have `size` bytes in all.
fn numbered_lines(size: Size) -> Text {
  lines = List.filled_by(size / 1024 - 1, i => "{i}".pad_end(1023, 'x') + "\n").join("")
  lines + "z".repeat(size - lines.size - 1) + "\n"
}

test "no basket is lost, added or split, wherever the input ends among its pieces" with scenarios {
  set_time_limit(120s)
  text = numbered_lines(each(1, 2) * basket_text.default_piece_size + each(-1, 0, 1))
  input = text[..text.size - each(0, 1)]
  with_tool(() => {
    expect run_command("pack - -o packed", input).exit_code == 0
    expect run_command("unpack packed") == CommandResult { stdout: text }
  })
}

test "pack says what it did" with scenarios {
  with_tool(() => {
    plain = run_command("pack in -o packed")
    size = read_file_bytes("packed")?.size else panic("it was saved")
    expect plain.stdout.lines() == [
      "Packed 3 baskets with 3 items into {size} bytes.",
      "No bundle was found that would make the file smaller.",
    ]

    // The bundle saves a bit in each of 100 baskets, and takes 11 in the table.
    expect run_command("pack - -o packed", input: "ham, egg\n".repeat(100)).stdout.lines()[1..] == [
      "1 bundle saved 89 bits.",
      "",
      "bits saved  baskets  bundle",
      "        89      100  egg, ham",
    ]
  })
}

test "--quiet prints no report, but saves the same file and still prints errors" with scenarios {
  command = each("pack", "train")
  with_tool(() => {
    expect run_command("{command} in -o loud").exit_code == 0
    expect run_command("{command} in -o quiet --quiet") == CommandResult {}
    expect read_file_bytes("quiet") == read_file_bytes("loud")
    expect run_command("{command} - -o quiet --quiet", input: ",")
      == refusal(1, "line 1: an item has no name")
  })
}

test "a trained table stores a product that it never saw" with scenarios {
  with_tool(() => {
    // That's 9 bytes of header and checksum, 88 bits of table, and 10 bits for five empty lists.
    expect run_command("train - -o table --top 0", input: "ham, egg\n".repeat(100)).stdout.lines()
      == ["Learned a table of 22 bytes from 100 baskets with 200 items.", "1 bundle saved 89 bits."]

    packing = run_command("pack - -o packed --table table", input: "ham, fig*2, egg\nham")
    expect packing.stdout.lines()[1..] == ["Stored 1 product that training never saw."]
    expect run_command("unpack packed --table table")
      == CommandResult { stdout: "egg, fig*2, ham\nham\n" }
  })
}

test "train saves the very table that pack learns" with scenarios {
  with_tool(() => {
    input = run_command("generate 300 --products 100").stdout
    expect run_command("train - -o table", input).stdout.contains("bundles saved")
    expect run_command("pack - -o whole", input).exit_code == 0
    expect run_command("pack - -o packed --table table", input).exit_code == 0
    expect run_command("unpack packed --table whole") == CommandResult { stdout: input }
  })
}

test "a missing or wrong table is refused" with scenarios {
  with_tool(() => {
    expect run_command("train in -o table").exit_code == 0
    expect run_command("pack - -o other", input: "tea").exit_code == 0
    expect run_command("pack in -o packed --table table").exit_code == 0

    no_table = "it doesn't hold the table that it was packed with"
    expect run_command("unpack packed")
      == refusal(1, "can't unpack packed: {no_table}, so name that with --table")
    expect run_command("unpack packed --table other")
      == refusal(1, "can't unpack packed: it was packed with another table")
    expect run_command("pack in -o x --table packed")
      == refusal(1, "can't use packed as a table: {no_table}")
    expect run_command("pack in -o table --table table")
      == refusal(2, "--out would overwrite an input")
  })
}

test "bad input exits with 1, and saves nothing" with scenarios {
  with_tool(() => {
    expect run_command("pack - -o packed", input: "a\n,")
      == refusal(1, "line 2: an item has no name")
    expect read_file_bytes("packed") is none
    expect run_command("unpack in")
      == refusal(1, "can't unpack in: it isn't a file of packed baskets")
  })
}

test "a missing file, or an output that's an input, exits with 2" with scenarios {
  with_tool(() => {
    expect run_command("unpack x") == refusal(2, "\"x\": no such file or folder")
    expect run_command("pack in -o ./in") == refusal(2, "--out would overwrite an input")
  })
}

test "a bad --out is refused before a bad line is read" with scenarios {
  command = each("pack", "train")
  with_tool(() => {
    scenarios.write_file("saved/keep.txt", "keep\n")
    scenarios.write_file("month.txt", "tea, milk\nbread*two\n")
    expect run_command("{command} - -o nodir/x.bsk", input: "tea*0\n")
      == refusal(2, "\"nodir/x.bsk\": no such file or folder")
    expect run_command("{command} month.txt -o saved") == refusal(2, "\"saved\": it's a folder")
    expect run_command("{command} - -o in/x.bsk", input: "tea*0\n")
      == refusal(2, "\"in/x.bsk\": it isn't a folder")

    scenarios.main_host().edit_disk(disk => { disk.denied = ["saved"] })
    expect run_command("{command} month.txt -o saved/x.bsk")
      == refusal(2, "\"saved/x.bsk\": access is denied")
  })
}

test "a run that fails leaves no new file, and an old one as it was" with scenarios {
  with_tool(() => {
    expect run_command("pack - -o day.bsk", input: "tea, milk*2\n\nmilk, tea, tea\n").stdout.lines()
      == [
        "Packed 3 baskets with 4 items into 30 bytes.",
        "No bundle was found that would make the file smaller.",
      ]

    for command in ["pack - -o day.bsk", "train - -o new.table"] {
      failed = run_command(command, input: "jam\ntea*0\n")
      expect failed.exit_code == 1 and failed.stdout == "" and failed.stderr.contains("line 2")
    }

    expect run_command("unpack day.bsk") == CommandResult { stdout: "milk*2, tea\n\nmilk, tea*2\n" }
    expect run_command("unpack new.table") == refusal(2, "\"new.table\": no such file or folder")
  })
}

test "whatever fails, the packed file is the old one or the new one" with scenarios {
  with_tool(() => {
    expect run_command("pack - -o packed", input: "tea").exit_code == 0
    check_all_or_nothing("pack in -o packed", reads: ["unpack packed"])
  })
}

test "generate prints as many baskets as were asked for" with scenarios {
  with_tool(() => {
    expect run_command("generate 0") == CommandResult {}
    expect run_command("generate 7 --products 100 --seed 3").stdout.lines().size == 7
    expect run_command("generate 7 --products 99").exit_code == 2
  })
}

const day = [
  "time,Product,Quantity,RECEIPT,card",
  `09:01,"Milk 1,5%",2,007,9001`,
  "09:01,tea,,7,",
  "09:01,jam,-1,007,9001",
  `09:02,"12"" pizza",1,7,`,
  "",
  "09:02,wine,1,A-3,9001",
  "09:02, cola 6*330ml ,1,007,9001",
  "09:03,wine,-1,A-3,9001",
  "09:03,jam,3,007,9001",
  "09:04,tea,1,B-1,90010",
  `09:04,12" pizza,2,7,`,
  "",
].join("\r\n")

const day_rows = [
  `007,9001,"Milk 1,5%",2`,
  "007,9001,cola 6*330ml,1",
  "007,9001,jam,2",
  `7,,"12"" pizza",3`,
  "7,,tea,1",
  "A-3,9001,,",
  "B-1,90010,tea,1",
]

fn with_day(scene: fn()) {
  with_tool(() => {
    scenarios.write_file("day.csv", day)
    expect run_command("pack day.csv --csv --quiet -o day.bsk") == CommandResult {}
    scene()
  })
}

fn printed(rows: [Str]) -> CommandResult {
  CommandResult { stdout: "receipt,card,product,quantity\n" + rows.map(row => "{row}\n").join("") }
}

test "an export unpacks as CSV, which packs to the same file" with scenarios {
  with_day(() => {
    expect run_command("unpack day.bsk") == printed(day_rows)
    expect run_command("pack - --csv -o again", input: printed(day_rows).stdout).exit_code == 0
    expect read_file_bytes("again") == read_file_bytes("day.bsk")
  })
}

test "a lookup prints just the baskets with exactly that number" with scenarios {
  with_day(() => {
    expect run_command("unpack day.bsk --card 9001")
      == printed(day_rows[..3].list() + [day_rows[5]])
    expect run_command("unpack day.bsk --receipt 007") == printed(day_rows[..3])
    expect run_command("unpack day.bsk --receipt 7") == printed(day_rows[3..5])
    expect run_command("unpack day.bsk --card ''") == printed(day_rows[3..5])
    expect run_command("unpack day.bsk --card 9001 --receipt A-3") == printed(["A-3,9001,,"])
    for lookup in [
      "--card 900",
      "--card 7",
      "--receipt a-3",
      "--receipt ''",
      "--receipt 7 --card 9001",
    ] {
      expect run_command("unpack day.bsk {lookup}") == printed([])
    }
  })
}

test "a lookup needs the right table" with scenarios {
  input = "product,receipt\ntea,10\n\"figs, dried\",1\n\"Milk 1,5%\",1\n\"figs, dried\",1\n,2\n"
  with_day(() => {
    expect run_command("pack - --csv --quiet --table day.bsk -o next.bsk", input)
      == CommandResult {}
    expect run_command("unpack next.bsk --table day.bsk --receipt 1")
      == printed([`1,,"Milk 1,5%",1`, `1,,"figs, dried",2`])

    expect run_command("train in -o other").exit_code == 0
    expect run_command("unpack next.bsk --table other --receipt {each("1", "nobody")}")
      == refusal(1, "can't unpack next.bsk: it was packed with another table")
  })
}

test "a lookup refuses a file that's damaged anywhere, even if nothing would match" with scenarios {
  lookup = each("--receipt 007", "--card nobody", "--card nobody --lines")
  with_day(() => {
    file = read_file_bytes("day.bsk") else panic("it was saved")
    for at in 4..file.size {
      var damaged = copy file
      damaged[at] ^= 3  // In the header, that makes it look like a file with no numbers.
      expect run_command("unpack - {lookup}", input: damaged)
        == refusal(1, "can't unpack -: it's damaged")
    }
  })
}

// Packing no lines gives the very file that training on them does.
test "a lookup in a file with no numbers exits with 2, and says what's true of it" with scenarios {
  not_csv = "was packed without --csv, so it has no numbers to look up"
  table = "has no baskets to look up, and may be a table from train"
  (command, message) = each(
    ("pack in", not_csv),
    ("pack in --table day.bsk", not_csv),
    ("pack - --table day.bsk", not_csv),
    ("train day.csv --csv", table),
    ("train in", table),
    ("train -", table),
    ("pack -", table),
  )

  with_day(() => {
    expect run_command("{command} -o plain").exit_code == 0
    expect run_command("unpack plain {each("--receipt 7", "--card ''", "--card 9 --lines")}")
      == refusal(2, "plain {message}")
  })
}

test "a lookup in a table from an export says that it may be a table" with scenarios {
  with_tool(() => {
    input = "receipt,card,product\n1,9001,tea\n"
    expect run_command("train - --csv --quiet -o shop.bsk", input) == CommandResult {}
    expect run_command("unpack shop.bsk --card 9001")
      == refusal(2, "shop.bsk has no baskets to look up, and may be a table from train")
  })
}

test "an export with no rows comes back, and so do numbers that need quotes" with scenarios {
  rows: List<Str> = each([], [`"1,2","""9""",tea,4294967295`, `"""",",",,`])
  with_tool(() => {
    expect run_command("pack - --csv -o packed", input: printed(rows).stdout).exit_code == 0
    expect run_command("unpack packed") == printed(rows)
  })
}

test "train reports the skipped columns, and saves the table that lines would give" with scenarios {
  var input = "time,receipt,product,quantity,Price\n"
  for i in 1..=24 { input.add("9,R{i},pasta,1,0.99\n") }
  for i in 1..=24 { input.add("9,R{i},sauce,1,\"1,20\"\n") }
  input.add("9,R25,tea,2,3\n9,R25,wine,1,8\n9,R25,wine,-1,-8\n9,R26,,,\n")
  with_tool(() => {
    summary = run_command("train - --csv -o shop.table", input).stdout
    expect summary.lines() == [
      "Learned a table of 31 bytes from 26 baskets with 49 items.",
      "Skipped 2 columns: time, Price.",
      "1 bundle saved 36 bits.",
      "",
      "bits saved  baskets  bundle",
      "        36       24  pasta, sauce",
    ]

    expect run_command("pack - --csv -o packed", input).stdout.lines()[1..] == summary.lines()[1..]
    lines = "pasta, sauce\n".repeat(24) + "tea*2\n\n"
    expect run_command("train - -o plain.table", input: lines).exit_code == 0
    expect read_file_bytes("shop.table") == read_file_bytes("plain.table")
  })
}

test "a table from either form packs the other" with scenarios {
  with_day(() => {
    expect run_command("pack in -o packed --table day.bsk").exit_code == 0
    expect run_command("unpack packed --table day.bsk").stdout == "pasta*2, sauce\n\nmilk\n"

    // The wine was voided, so it isn't among the new products.
    expect run_command("train in -o table").exit_code == 0
    expect run_command("pack day.csv --csv -o packed --table table").stdout.lines()[1..]
      == ["Skipped 1 column: time.", "Stored 5 products that training never saw."]
    expect run_command("unpack packed --table table") == printed(day_rows)
  })
}

test "a bad export exits with 1, and saves nothing" with scenarios {
  command = "{each("pack", "train")} - --csv -o x.bsk"
  cards = "receipt,card,product\nR1,9001,tea\n\nR2,,jam\nR1,,milk\nR3,9002\n"
  voids = "receipt,product,quantity\nR-1,tea,-1\nR-20,jam,1\nR-30,wine,-1\nR-20,jam,-2\nR-1,tea,1\n"
  with_tool(() => {
    expect run_command(command) == refusal(1, "line 1: there's no header to name the columns")
    expect run_command(command, input: cards)
      == refusal(1, "line 5: the card isn't the one on the receipt's first row")
    expect run_command(command, input: voids)
      == refusal(1, "receipt R-20: the quantities of jam add up to less than 0")
    expect read_file_bytes("x.bsk") is none
  })
}

test "the header and a receipt's rows may be in different pieces" with scenarios {
  gap = "\n".pad_start(1024).repeat(basket_text.default_piece_size / 512)
  input = "{gap}receipt,product\nR,tea\n{gap}S,jam\nR,tea"
  with_tool(() => {
    expect run_command("pack - --csv -o packed", input).exit_code == 0
    expect run_command("unpack packed") == printed(["R,,tea,2", "S,,jam,1"])
  })
}

// Unlike `day`, it has no name with a comma or a star.
const plain_day = """
  time,receipt,card,product,quantity
  09:01,007,9001,pasta,1
  09:01,7,,tea,
  09:01,007,9001,milk,2
  09:02,A-3,9001,wine,1
  09:02,7,,"12"" pizza",3
  09:02,007,9001,jam,3
  09:03,A-3,9001,wine,-1
  09:03,007,9001,jam,-1
  09:04,"B,1",90010,tea,4294967295
  09:05,002,9001,éclair,1
  09:05,002,9001,apple,1
  09:05,002,9001,Tea,1
  """

test "--lines prints a line for each basket that's picked" with scenarios {
  with_tool(() => {
    expect run_command("pack - --csv --quiet -o day.bsk", input: plain_day) == CommandResult {}
    for (lookup, stdout) in [
      ("", "jam*2, milk*2, pasta\n12\" pizza*3, tea\n\ntea*4294967295\nTea, apple, éclair\n"),
      ("--card 9001", "jam*2, milk*2, pasta\n\nTea, apple, éclair\n"),
      ("--card ''", "12\" pizza*3, tea\n"),
      ("--receipt 7 --card 9001", ""),
    ] {
      expect run_command("unpack day.bsk --lines {lookup}") == CommandResult { stdout }
    }

    expect run_command("unpack --help").stdout.contains("--lines")
  })
}

test "--lines needs the right table, whose unused names may be any" with scenarios {
  input = "receipt,product\n10,tea\n1,pasta\n1,dragon fruit\n10,jam\n1,dragon fruit\n"
  with_tool(() => {
    expect run_command("pack - --csv -o day.bsk", input: each(plain_day, day)).exit_code == 0
    expect run_command("pack - --csv --quiet --table day.bsk -o next.bsk", input)
      == CommandResult {}
    expect run_command("unpack next.bsk --table day.bsk --receipt 1 --lines")
      == CommandResult { stdout: "dragon fruit*2, pasta\n" }
    expect run_command("unpack next.bsk --table day.bsk --lines")
      == CommandResult { stdout: "jam, tea\ndragon fruit*2, pasta\n" }

    expect run_command("train in -o other").exit_code == 0
    expect run_command("unpack next.bsk --table other --lines")
      == refusal(1, "can't unpack next.bsk: it was packed with another table")
  })
}

test "--lines changes nothing on a file that was packed without --csv" with scenarios {
  with_tool(() => {
    expect run_command("pack - --quiet -o plain", input: "tea, milk*2\n\njam\n") == CommandResult {}
    expect run_command("unpack plain --lines") == CommandResult { stdout: "milk*2, tea\n\njam\n" }
    expect run_command("unpack plain --lines {each("--receipt 7", "--card ''")}")
      == refusal(2, "plain was packed without --csv, so it has no numbers to look up")
  })
}

fn misfit(receipt: Str, name: Str) -> CommandResult {
  refusal(
    1,
    "receipt {receipt}: a line can't hold the comma or * in \"{name}\", so leave out --lines",
  )
}

test "--lines refuses a name that would be misread, but only in a basket that's picked"
    with scenarios {
  with_day(() => {
    for lookup in ["", "--card 9001", "--receipt 007"] {
      expect run_command("unpack day.bsk --lines {lookup}") == misfit("007", "Milk 1,5%")
    }

    expect run_command("unpack day.bsk --lines --card 90010") == CommandResult { stdout: "tea\n" }
    expect run_command("unpack day.bsk --lines --card nobody") == CommandResult {}
  })
}

// Each basket is a card and some products, which `choices` has the numbers of.
test "--lines gives lines that pack to the picked baskets, or else none" (
  choices: List<(u8, List<u8>)>,
  wanted: u8?,
) with scenarios {
  (names, cards) =
    (["tea", "Tea", `12" pizza`, "éclair", "6", "a b", "eggs*6", "1,5%"], ["", "9", "90"])
  var input = "receipt,card,product\n", stdout = "", refused: CommandResult? = none
  for receipt, (card, products) in choices {
    bought = products.map(product => names[product % 8])
    for name in bought + [""] {
      input.add("{receipt},{cards[card % 3]},{csv_line.quoted(name)}\n")
    }

    if wanted is some(only) and only % 3 != card % 3 { continue }

    var items = List<Text>()
    for name in names.sorted() {
      count = bought.count(other => other == name)
      if count == 0 { continue }
      items.push(if count == 1 { name } else { "{name}*{count}" })
      if refused is none and names[6..].has(name) { refused = misfit("{receipt}", name) }
    }

    stdout.add(items.join(", ") + "\n")
  }

  lookup = if wanted is some(only) { "--card '{cards[only % 3]}'" } else { "" }
  with_tool(() => {
    expect run_command("pack - --csv -o packed", input).exit_code == 0
    expect run_command("unpack packed --lines {lookup}") == (refused else CommandResult { stdout })
    if refused is none {
      expect run_command("pack - -o again", input: stdout).exit_code == 0
      expect run_command("unpack again") == CommandResult { stdout }
    }
  })
}

test "joined exports are refused at the second header, and nothing is saved" with scenarios {
  (input, line) = each(
    ("receipt,card,product\n1,9001,tea\nreceipt,card,product\n2,9001,jam\n", 3),
    ("receipt,product\r\n1,tea\r\n1,milk\r\n\r\n\"Product\", RECEIPT\r\njam,2\r\n", 5),
    (
      "\u{feff}time,receipt,product\n09:01,1,tea\n09:02,2,milk\n"
        + "\u{feff}time,receipt,product\n09:01,3,jam\n",
      4,
    ),
    ("receipt,product,quantity\n1,tea,2\nreceipt,product,quantity\n2,jam,1\n", 3),
  )

  with_tool(() => {
    expect run_command("{each("pack", "train")} - --csv -o x.bsk", input)
      == refusal(1, "line {line}: the header is repeated")
    expect read_file_bytes("x.bsk") is none
  })
}

test "a row that has only some of the header's names is a sale" with scenarios {
  input = """
    receipt,product,kind,paper
    1,tea,product,receipt
    receipt,jam,item,slip
    1,product,kind,paper
    receipt,product,item,slip
    """

  with_tool(() => {
    expect run_command("pack - --csv --quiet -o day.bsk", input) == CommandResult {}
    expect run_command("unpack day.bsk")
      == printed(["1,,product,1", "1,,tea,1", "receipt,,jam,1", "receipt,,product,1"])
  })
}

test "a receipt whose sales were all voided is found among those with no card" with scenarios {
  input = """
    receipt,card,product,quantity
    007,9001,"Milk 1,5%",2
    7,,tea,
    A-3,9001,wine,1
    8,,wine,1
    007,9001,jam,1
    8,,wine,-1
    7,,jam,3
    """

  with_tool(() => {
    expect run_command("pack - --csv --quiet -o day.bsk", input) == CommandResult {}
    expect run_command("unpack day.bsk --card ''") == printed(["7,,jam,3", "7,,tea,1", "8,,,"])
    expect run_command("unpack day.bsk --card 900") == printed([])
    expect run_command("unpack day.bsk --lines") == misfit("007", "Milk 1,5%")
  })
}

test "lines that are packed with an export's table need that table, and have no numbers"
    with scenarios {
  rows = List.filled_by(24, i => "{i + 1},cereal\n{i + 1},\"Milk 1,5%\"\n")
  with_day(() => {
    training = run_command("train - --csv -o shop.table", "receipt,product\n" + rows.join(""))
    expect training.stdout.lines() == [
      "Learned a table of 31 bytes from 24 baskets with 48 items.",
      "1 bundle saved 13 bits.",
      "",
      "bits saved  baskets  bundle",
      `        13       24  "Milk 1,5%", cereal`,
    ]

    expect run_command("pack - --table shop.table -o today.bsk", "fig*2, cereal\n").stdout.lines()
      == [
        "Packed 1 basket with 2 items into 32 bytes.",
        "Stored 1 product that training never saw.",
      ]
    expect run_command("unpack today.bsk --table day.bsk")
      == refusal(1, "can't unpack today.bsk: it was packed with another table")
    expect run_command("unpack today.bsk --table shop.table --receipt 7")
      == refusal(2, "today.bsk was packed without --csv, so it has no numbers to look up")
  })
}
