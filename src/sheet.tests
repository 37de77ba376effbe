import random

data Pair is csv.Csv { left: Text, right: Int }

fn pairs_in(text: Str) -> List<Pair> {
  var pairs = List<Pair>()
  each_row<Pair>("pairs.csv", text, pair => pairs.push(pair))
  pairs
}

const other_headings = [
  "Note", "note", " Note", "", " ", "0", "1 Note", "\"Two\nlines\"", "left out",
]

test "other columns change nothing, whatever they're called and wherever they are" (
  others: [(u8, u8); 4],
) {
  var headings: List<Text> = ["Left", "right"], cells: List<Text> = ["a", "1"]
  for (choice, position) in others {
    at = position % (headings.size + 1)
    headings.insert(at, other_headings[choice % other_headings.size])
    cells.insert(at, "x")
  }

  text = "{headings.join(",")}\n{cells.join(",")}\n"
  expect pairs_in(text) == [Pair { left: "a", right: 1 }]
  expect pairs_in("{text}b") fails Problem {
    message: "pairs.csv: a row has a different number of cells than the header, on line {text.count("\n") + 1}",
  }
}

test "a column that's needed can't be there twice" {
  expect pairs_in("left,right,{each("left", " Left")}\na,1,b") fails Problem {
    message: "pairs.csv: two columns have the same name, on line 1",
  }
}

data Limit is csv.Csv { name: Text, upper_limit: Text = "" }

fn limits_in(text: Str) -> List<Limit> {
  var limits = List<Limit>()
  each_row<Limit>("limits.csv", text, optional: ["upper_limit"], limit => limits.push(limit))
  limits
}

// A spreadsheet may wrap a heading, or give it a space or a hyphen that doesn't break.
const fillers = ["", "", "", "", " ", "-", "_", " - ", "__", "\t", "\n", "\u{a0}", "\u{2011}"]

// These letters in either case, with any spaces, hyphens and underscores among them.
fn respelled(edit rng: random.Rng, letters: Str) -> Text {
  var text = ""
  for char in letters.chars {
    text += fillers[rng.below(fillers.size)]
    text += if rng.below(2) == 0 { "{char}" } else { "{char}".upper_ascii() }
  }

  "\"{text}{fillers[rng.below(fillers.size)]}\""
}

test "a heading matches by its letters alone, and only one may match a column" (seed: u32) {
  var rng = random.new(seed)
  name = each("", "\u{feff}") + respelled(edit rng, "name")
  limit = respelled(edit rng, "upperlimit")
  text = "{name},{limit}\na,5\n"
  expect limits_in(text) == [Limit { name: "a", upper_limit: "5" }]
  expect limits_in("{text}b") fails Problem {
    message: "limits.csv: a row has a different number of cells than the header, on line {text.count("\n") + 1}",
  }

  for letters in ["upperlimits", "upper.limit", "limit"] {
    expect limits_in("{name},{respelled(edit rng, letters)}\na,5") == [Limit { name: "a" }]
  }

  for letters in ["name", "upperlimit"] {
    expect limits_in("{name},{limit},{respelled(edit rng, letters)}\na,5,5") fails Problem {
      message: "limits.csv: two columns have the same name, on line 1",
    }
  }
}
