data Pair is csv.Csv { left: Text, right: Int }

fn pairs_in(text: Str) -> List<Pair> {
  var pairs = List<Pair>()
  each_row<Pair>("pairs.csv", text, pair => pairs.push(pair))
  pairs
}

const other_headings = [
  "Note", "note", " Note", "", " ", "0", "1 Note", "\"Two\nlines\"", "left out",
]

test "other columns change nothing, whatever they're called and wherever they are" (
  others: [(u8, u8); 4],
) {
  var headings: List<Text> = ["Left", "right"], cells: List<Text> = ["a", "1"]
  for (choice, position) in others {
    at = position % (headings.size + 1)
    headings.insert(at, other_headings[choice % other_headings.size])
    cells.insert(at, "x")
  }

  text = "{headings.join(",")}\n{cells.join(",")}\n"
  expect pairs_in(text) == [Pair { left: "a", right: 1 }]
  expect pairs_in("{text}b") fails Problem {
    message: "pairs.csv: a row has a different number of cells than the header, on line {text.count("\n") + 1}",
  }
}

test "a column that's needed can't be there twice" {
  expect pairs_in("left,right,{each("left", " Left")}\na,1,b") fails Problem {
    message: "pairs.csv: two columns have the same name, on line 1",
  }
}
