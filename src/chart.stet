// Draws the mountain in plain ASCII, to fit a terminal of 80 columns.
import ./grid { column_count, Plot, row_count }
import ./ground
import ./harvest { Descent }
import ./mountain { Mountain }
import ./state { State }
import ./village { Name }

pub fn relief(state: State, viewer: Name?) -> Text {
  chart = draw(state, state.mountain, viewer, plot => "{ground.height(plot)}")
  "{chart}\n42 height  {legend}"
}

// Shows the face that the die first presses into each plot.
pub fn path(state: State, mountain: Mountain, descent: Descent, viewer: Name?) -> Text {
  chart = draw(state, mountain, viewer, plot => {
    landing = descent.landings.first_where(each => each.tip.onto == plot) else return " ."
    "@{landing.die.bottom}"
  })

  "{chart}\n@6 face down  {legend}"
}

const legend = "* your field  a-z a rival's  ? deserted  < > v ^ chute  # bank"

// The fields and works are those of `mountain`, and `state` says who's deserted. `caption` gives
// the first two characters of a plot's cell.
fn draw(state: State, mountain: Mountain, viewer: Name?, caption: fn(Plot) -> Text) -> Text {
  var header = ""
  for column in 0..column_count { header.add("    {grid.column_letter(column)}") }

  var lines: List<Text> = ["  {header}"]
  for row in 0..row_count {
    var line = "{row + 1} |".pad_start(4)
    for column in 0..column_count {
      plot = Plot { column, row }
      line.add(" {caption(plot)}{marks(state, mountain, viewer, plot).pad_end(2)}")
    }

    lines.push("{line}|")
  }

  lines.join("\n")
}

fn marks(state: State, mountain: Mountain, viewer: Name?, plot: Plot) -> Text {
  var text = ""
  if mountain.fields.get(plot) is some(owner) {
    text.add(
      if viewer == owner { "*" } else if state.is_deserted(owner) { "?" } else { initial(owner) }
    )
  }

  match mountain.works.get(plot) {
    some(:chute(direction)) => text.add(direction.arrow)
    some(:bank) => text.add("#")
    none => {}
  }

  text
}

// A small v would pass for a chute to the south.
fn initial(name: Name) -> Text {
  if name.starts_with("v") { "V" } else { name.first_bytes(1) }
}
