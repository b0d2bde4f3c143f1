test "every column gets its turn as the gate" {
  var mountain = Mountain.new(), gates = Set<Int>()
  for _ in 0..13 { gates.add(mountain.descend().landings[0].tip.onto.column) }

  expect gates.size == 13
}

test "the gate starts at F, and moves five columns east each time" {
  var mountain = Mountain.new(), gates = List<Text>()
  for _ in 0..14 { gates.push(mountain.descend().landings[0].tip.onto.label()) }

  expect gates.join(" ") == "F1 K1 C1 H1 M1 E1 J1 B1 G1 L1 D1 I1 A1 F1"
}

test "fields don't steer the die" (plots: List<Plot>) {
  var mountain = Mountain.new()
  for plot in plots { mountain.fields[plot] = "ash" }

  expect mountain.forecast().landings.map(landing => (landing.tip, landing.die))
    == Mountain.new().forecast().landings.map(landing => (landing.tip, landing.die))
}
