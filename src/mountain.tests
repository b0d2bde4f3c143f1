test "every column gets its turn as the gate" {
  var mountain = Mountain.new(), gates = Set<Int>()
  for _ in 0..13 { gates.add(mountain.descend().landings[0].tip.onto.column) }

  expect gates.size == 13
}

test "fields don't steer the die" (plots: List<Plot>) {
  var mountain = Mountain.new()
  for plot in plots { mountain.fields[plot] = "ash" }

  expect mountain.forecast().landings.map(landing => (landing.tip, landing.die))
    == Mountain.new().forecast().landings.map(landing => (landing.tip, landing.die))
}
