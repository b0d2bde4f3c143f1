// What the server says that several scenes expect, and how they read its replies.

// ## Refusals

pub const wrong_login = "No: that name and password don't match.\nGoodbye: connect again to log in."

pub const visitors_refusal =
  "No: you need a village first: found NAME PASSWORD, or login NAME PASSWORD"

pub const days_refusal = "No: your address has founded all the villages that it may in a day."

// The reply to a connection that was signed in to that village.
pub fn signing_out(name: Str, refusal: Str) -> Text {
  "{refusal}\nYou're no longer signed in as {name}."
}

// ## Forecasts, tellings and receipts

// Returns what a forecast's map shows on each plot, such as "@5*" or ".b".
pub fn cells_in(forecast: Str) -> Map<Text, Text> {
  var cells = Map<Text, Text>()
  for row, line in forecast.lines()[2..18] {
    for column, letter in "ABCDEFGHIJKLM".char_list() {
      cells["{letter}{row + 1}"] = line[5 + 5 * column..][..4].trim()
    }
  }

  cells
}

// Returns the face that a forecast's map shows on each plot of the path.
pub fn faces_in(forecast: Str) -> Map<Text, Int> {
  var faces = Map<Text, Int>()
  for plot, cell in cells_in(forecast) {
    if cell[0] == '@' { faces[plot] = Int(cell[1] - '0') }
  }

  faces
}

// Lists the fields and works on a forecast's map, as in "L6* A9#".
pub fn marks_in(forecast: Str) -> Text {
  cells_in(forecast)
    .filter_map((plot, cell) => {
      marks = cell[if cell[0] == '@' { 2 } else { 1 }..]
      if marks.is_empty() { none } else { "{plot}{marks}" }
    })
    .join(" ")
}

// Returns the first face that a descent's telling gives for each plot.
pub fn faces_told(telling: Str) -> Map<Text, Int> {
  var faces = Map<Text, Int>()
  for line in telling.lines() {
    ["*", _, "to", plot, face, ..] = line.words().list() else continue
    _ = faces.get_or_insert(plot, Int(face[1] - '0'))
  }

  faces
}

// Reads a number such as the 5 in "for 5 grain and 3 labor." A receipt leaves out a 0.
pub fn amount_of(unit: Str, receipt: Str) -> Int {
  (before, after) = receipt.cut_text(" {unit}")
  if after is none { return 0 }
  before.words().last()?.to_int() else panic("a number comes before its unit")
}
