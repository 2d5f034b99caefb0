import random
import ./names { Name }
import ./naming { Naming }

fn whereabouts(text: Str, slots: List<Name> = []) -> List<Text> {
  parse(text, Naming { aisles: [], levels: [], slots, pattern: [] }).map(label => {
    label.whereabouts.map(cell => "{cell.column.name}={cell.text}").join(" ")
  })
}

test "a row says where its label hangs in any of six columns, and a blank cell says nothing" {
  text = """
    from_front,note,level,location,bay,check,side,aisle,slot
    2,torn, a ,X,03,12,Left,1,R
    , , ,Y,4,34,,,
    ,,,Z,,56,,,
    """
  expect whereabouts(text, ["L", "R"])
    == ["from_front=2 level=a bay=03 side=Left aisle=1 slot=R", "bay=4", ""]
}

test "the name of such a column can be in any case" {
  expect whereabouts("location,check, Aisle ,BAY,bay\nX,12,1,2,3") == ["aisle=1 bay=2 bay=3"]
}

test "a row's slot counts only if the layout has slots" {
  text = "location,check,level,Slot\nX,12,A, 01 \nY,34,B,"
  expect whereabouts(text, ["1", "2"]) == ["level=A slot=01", "level=B"]
  expect whereabouts(text) == ["level=A", "level=B"]
}

table Heading   | text: Str       | means: Str {
  roll          | "roll"          | "roll"
  capital_roll  | " Roll"         | "roll"
  position      | "position"      | "position"
  loud_position | "POSITION "     | "position"
  rolls         | "rolls"         | "nothing"
  roll_position | "roll position" | "nothing"
}

test "a file is taken for rolls.csv just if it has both of its columns, with or without rows" (
  headings: Set<Heading>,
  seed: u8,
) {
  var names = headings.map(heading => "{heading.text}") + ["location", "check"]
  var rng = random.new(seed)
  rng.shuffle(edit names)
  row = each("", names.map(_ => "12").join(","))
  text = "{names.join(",")}\n{row}"
  if ["roll", "position"].all(word => headings.any(heading => heading.means == word)) {
    expect whereabouts(text) fails BadFile { message } and message.contains("pass import.csv")
  } else {
    expect whereabouts(text).size == row.lines().size
  }
}
