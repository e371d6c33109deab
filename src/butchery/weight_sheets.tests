import ./samples { pork }
import ./weights { Weight }

fn read_sheet(text: Str) -> Carcass { read_weights(Plan.new(pork(), ["Roast", "Leg"]), text) }

fn problem(text: Str) -> Text? {
  _ = read_sheet(text) catch FileError(e) { return "{e}" }
  none
}

test "columns are found by name, and a blank cell records nothing" {
  carcass = read_sheet("\u{feff}Trim, Cut ,Weight\r\n0.5,\"Loin\",\r\n,,\r\n, roast , 4.25\r\n")
  expect carcass.recorded("Loin", :trim) == 0.5 and carcass.recorded("Roast", :weight) == 4.25
  expect carcass.recorded("Loin", each(:weight, :moisture)) is none
}

test "a cut outside the plan may have a row, but not a reading" {
  expect problem("cut,weight\nSteaks,") is none
  expect problem("cut,weight\nSteaks,1") == `line 2: "Steaks" isn't in the plan`
}

test "a column can't be given twice, however it's written" {
  expect problem("cut,weight,{each("weight", " Weight", "CUT")}\nLeg,1,2")
    == "line 1: two columns have the same name"
}

test "no reading is dropped or guessed at" {
  expect problem(each("", "Side,20"))
    == "line 1: expected a header, such as cut,weight,trim,moisture"
  expect problem("cut,weight,moisure")
    == `line 1: the column "moisure" isn't cut, weight, trim or moisture`
  expect problem("cut,weight\nLeg,1\n\nleg,1") == `line 4: the weight of "leg" is given twice`
  expect problem("cut,weight\nLeg,-1")
    == `line 2: "-1" isn't a number from 0 to 100000000 with at most three decimal places`
  expect read_sheet("cut,weight\nLeg,1,5") fails FileError { line: 2, .. }
}

test "a cut's cell may have a line break, unless it could hold a reading that would be lost" {
  expect read_sheet("cut,weight\n\"Leg\n\",1\n\"Loin\n\",").recorded("Leg", :weight) == 1
  text = each("cut,weight\n\",1\n\",", "weight,cut\n,\"\n1,\"", "cut,weight\n\",1\n\",2")
  expect read_sheet(text) fails FileError { line: 2, .. }
}

test "a bad header is reported on its own line, after any blank ones" {
  header = each("Side,20", "cut,weight,moisure", "cut,weight,weight", "cut,weight,Weight")
  blanks = each(0..3)
  message = problem("\n".repeat(blanks) + header + "\nLeg,1") else "it was accepted"
  expect message.cut(':').0 == "line {blanks + 1}"
}

// With so few cuts and readings, two rows often give the same reading, or the same value for it.
type Parent = side | loin
type Reading = Int where 0 <= it <= 2
data SheetRow { cut: Parent, is_upper_case: Bool, cells: Map<Measure, Reading> }

fn SheetRow.name(self) -> Text {
  if @is_upper_case { @cut.name.upper_ascii() } else { @cut.name }
}

fn sheet_of(rows: [SheetRow]) -> Text {
  var text = "cut,weight,trim,moisture"
  for row in rows {
    text += "\n{row.name()}"
    for measure in Measure.all {
      text += if row.cells.get(measure) is some(reading) { ",{reading}" } else { "," }
    }
  }

  text
}

test "every reading in a file is kept, or its first repeat is refused" (rows: List<SheetRow>) {
  var given = Map<(Parent, Measure), Weight>()
  for at, row in rows {
    for measure in Measure.all {
      reading = row.cells.get(measure) else continue
      if given.has((row.cut, measure)) {
        expect problem(sheet_of(rows))
          == "line {at + 2}: the {measure.name} of \"{row.name()}\" is given twice"
        return
      }

      given[(row.cut, measure)] = Weight.units(reading * 1000)
    }
  }

  carcass = read_sheet(sheet_of(rows))
  for cut in Parent.all {
    expect Measure.all.all(
      measure => carcass.recorded(cut.name, measure) == given.get((cut, measure))
    )
  }
}
