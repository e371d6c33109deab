import ./samples { pork }
import ./weight_sheets { read_weights }
import ./weights { Weight }

fn plan() -> Plan { Plan.new(pork(), ["Roast", "Leg"]) }

// The files are called 1.csv, 2.csv and so on.
fn read_files(texts: [Text]) -> Batch {
  var weights = List<WeightsFile>()
  for at, text in texts { weights.push(WeightsFile { name: "{at + 1}.csv", text }) }
  read_batch(plan(), weights)
}

fn problem(texts: [Text]) -> Text? {
  _ = read_files(texts) catch BatchFileError(e) { return "{e}" }
  none
}

test "a carcass's rows may be scattered, and a file without tags is one carcass" {
  batch = read_files([
    " Carcass ,cut,weight\n k9 ,Side,20\nB,,\n,,\n ,Leg,",
    "cut,weight\nSide,30",
    "cut,weight",
    "cut,weight,carcass\nLeg,9,K9\nLeg,11,2.CSV",
  ])
  expect batch.tags() == ["k9", "B", "2.csv", "3.csv"]
  expect batch.tags().map(tag => batch.recorded(tag, "Side", :weight)) == [20, none, 30, none]
  expect batch.tags().map(tag => batch.recorded(tag, "Leg", :weight)) == [9, none, 11, none]
}

test "what's refused of one carcass is refused in a batch, in the same words" {
  text: Text = each(
    "",
    "Side,20",
    "cut,weight,Weight",
    "cut,weight\nWing,1",
    "cut,weight\nSteaks,1",
    "cut,weight\n,1",
    "cut,weight\nLeg,-1",
    "cut,weight\nLeg,1,5",
    "cut,weight\nLeg,1\nleg,1",
    "cut,weight,trim\nLeg,,1",
    "cut,weight\nLeg,1\rSide,2",
    "cut,weight\n\"Leg,1",
  )
  var alone: Text = "it was accepted"
  _ = read_weights(plan(), text) catch e { alone = "{e}" }
  expect problem(["cut,weight", text]) == "2.csv: {alone}"
}

test "only a batch has the column carcass" {
  expect problem(["tag,cut,weight"])
    == `1.csv: line 1: the column "tag" isn't carcass, cut, weight, trim or moisture`
  expect read_weights(plan(), "carcass,cut,weight") fails FileError {
    line: 1,
    message: `the column "carcass" isn't cut, weight, trim or moisture`,
  }
}

test "a reading of any kind needs a tag" {
  row = each(",Loin,0,,", " ,Loin,,1,", "\u{a0},Loin,,,1", ",,x,,")
  expect problem(["carcass,cut,weight,trim,moisture\n{each("A", "")},Side,,,\n{row}"])
    == "1.csv: line 3: a reading needs its carcass's tag"
}

test "a file with the column has to name a carcass, even if another file does" {
  expect problem(["carcass,cut,weight\nA,,", "carcass,cut,weight{each("", "\n,,\n ,Leg,")}"])
    == "2.csv: the file names no carcass"
}

test "a tag can't have a control character, even as a file's name" {
  expect problem(["carcass,cut,weight\nA\t1,,"])
    == "1.csv: line 2: the tag \"A\t1\" is blank or has a control character"
  expect read_batch(plan(), [WeightsFile { name: "a\tb", text: "cut,weight" }]) fails :bad_name(
    "a\tb"
  )
  expect read_batch(plan(), [WeightsFile { name: "a\tb", text: "carcass,cut,weight\nA,," }]).tags()
    == ["A"]
}

// With so few tags and cuts, two rows often give the same reading, or nearly the same.
type Tag = a | b | c
type Parent = side | loin

data SheetRow {
  starts_file: Bool,
  tag: Tag,
  is_upper_case: Bool,
  cut: Parent,
  measure: Measure,
  reading: Weight,
}

test "each reading counts for its own carcass, or its first repeat is refused" (
  rows: List<SheetRow>,
) {
  var texts = List<Text>(), tags = Map<Tag, Text>(), line = 1
  var given = Map<(Tag, Parent, Measure), Weight>()
  for row in rows {
    if row.starts_file or texts.is_empty() {
      texts.push("carcass,cut,weight,trim,moisture")
      line = 1
    }

    tag: Text = if row.is_upper_case { row.tag.name.upper_ascii() } else { row.tag.name }
    cells = Measure.all.map(measure => if measure == row.measure { "{row.reading}" } else { "" })
    texts[texts.size - 1] += "\n{tag},{row.cut.name},{cells.join(",")}"
    line += 1
    if given.has((row.tag, row.cut, row.measure)) {
      repeat = "the {row.measure.name} of \"{row.cut.name}\" is given twice"
      expect problem(texts) == "{texts.size}.csv: line {line}: {repeat}"
      return
    }

    given[(row.tag, row.cut, row.measure)] = row.reading
    if not tags.has(row.tag) { tags[row.tag] = tag }
  }

  batch = read_files(texts)
  expect batch.tags() == tags.values()
  for tag in Tag.all {
    for cut in Parent.all {
      expect Measure.all.all(
        measure => batch.recorded(tag.name, cut.name, measure) == given.get((tag, cut, measure))
      )
    }
  }
}

// A sheet with these columns, whose rows are given in the order carcass, cut, weight and trim.
fn arranged(columns: [Size], rows: [List<Text>]) -> Text {
  header: List<Text> = ["carcass", "cut", "weight", "trim"]
  ([header] + rows).map(row => columns.map(column => row[column]).join(",")).join("\n")
}

// Each column comes first, last and in between.
const column_orders: List<List<Size>> = [[0, 1, 2, 3], [1, 2, 3, 0], [2, 3, 0, 1], [3, 0, 1, 2]]

test "wherever ditto marks are, the file is refused or has every reading that's written" {
  columns = each(column_orders)
  var rows: List<List<Text>> = [
    ["A1", "Side", "20", ""],
    ["A1", "Loin", "10", "1"],
    [each("A1", ""), "Roast", "", ""],
  ]

  // Each of the last two rows has ditto marks in any set of its cells.
  for at in 1..=2 {
    marks = each(0..16)
    for column in 0..4 {
      if (marks >> column) & 1 == 1 { rows[at][column] = "\"" }
    }
  }

  batch = read_files([arranged(columns, rows)]) catch _ { return }
  expect batch.tags() == ["A1"]
  expect batch.recorded("A1", "Side", :weight) == 20
  expect rows[1][2] != "10" or batch.recorded("A1", "Loin", :weight) == 10
  expect rows[1][3] != "1" or batch.recorded("A1", "Loin", :trim) == 1
}

test "ditto marks in several columns don't lose a weight, though each label is on one line" {
  expect problem(["cut,weight,trim,carcass\n\",10,\",\"\n\",,\",\""])
    == "1.csv: line 2: the row runs over more than one line: write each cell out, with no ditto marks"
}

test "a tag with a line break anywhere in it is refused by the line where its row starts" {
  tag = each("", "A1")
  at = each(0..=tag.size)
  line_break = each("\n", "\r\n", "\r", "\u{b}", "\u{c}", "\u{85}", "\u{2028}", "\u{2029}")
  rows: List<List<Text>> = [
    ["A1", "\"Side\n\"", "20", ""],
    ["\"{tag[..at]}{line_break}{tag[at..]}\"", "Loin", each("10", ""), ""],
  ]
  message = problem([arranged(each(column_orders), rows)]) else "it was accepted"
  expect message.starts_with("1.csv: line 4: the carcass cell runs over more than one line")
}

test "a quoted tag on one line is read as it's written" {
  batch = read_files(["carcass,cut,weight\r\n\" A, \"\"1\"\"\t\",Side,20\r\n\"B\",\"a, b\",\r\n"])
  expect batch.tags() == [`A, "1"`, "B"]
  expect batch.recorded(`A, "1"`, "Side", :weight) == 20
}

test "a row with several faults is refused for its ditto marks, then its tag, then cell by cell" {
  (row, reason): (Str, Str) = each(
    ("\"A\n\",\"a,\nb\",,", "the carcass cell runs over"),
    ("A\t1,\"a,\nb\",,", "the row runs over"),
    (",\"a,\nb\",,", "the row runs over"),
    ("A\t1,Wing,x,", "the tag"),
    ("A,Wing,x,", `"x" isn't a number`),
    ("A,Wing,1,x", "there is no cut"),
    ("A,Side,1,x", `the weight of "Side" is given twice`),
  )
  message = problem(["carcass,cut,weight,trim\nA,Side,20,\n{row}"]) else "it was accepted"
  expect message.starts_with("1.csv: line 3: {reason}")
}
