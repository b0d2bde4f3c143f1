import ./fixtures { at }

test "the entry column starts at F, and moves five columns east each time" {
  var mountain = Mountain.new(), entries = List<Text>()
  for _ in 0..14 {
    entries.push(mountain.descend().landings[0].tip.onto.label())
  }

  expect entries.join(" ") == "F1 K1 C1 H1 M1 E1 J1 B1 G1 L1 D1 I1 A1 F1"
}

test "a chute can be dug anywhere but in row 16 and pointing off the map" {
  for row in 1..=16 {
    for column in "ABCDEFGHIJKLM".chars {
      for way in Direction.all {
        var mountain = Mountain.new()
        plot = at("{column}{row}")
        if row == 16 {
          expect mountain.build("ash", plot, :chute(way)) fails :chute_in_valley(_)
        } else if (column, way) is ('A', :west) | ('M', :east) or (row, way) is (1, :north) {
          expect mountain.build("ash", plot, :chute(way)) fails :chute_off_map(_, _)
        } else {
          mountain.build("ash", plot, :chute(way))
        }
      }
    }
  }
}

test "a chute that leads nowhere, from an older game, stands until it's leveled" {
  var mountain = Mountain.new()
  (plot, way) = each((at("A1"), Direction.west), (at("M16"), Direction.north))
  mountain.works[plot] = :chute(way)
  _ = mountain.descend()
  mountain.level("ash", plot)
  expect mountain.is_clear()
}

test "fields don't steer the die" (plots: List<Plot>) {
  var mountain = Mountain.new()
  for plot in plots { mountain.fields[plot] = "ash" }

  expect mountain.forecast().landings.map(landing => (landing.tip, landing.die))
    == Mountain.new().forecast().landings.map(landing => (landing.tip, landing.die))
}
