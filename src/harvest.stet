// Which face the die presses into each plot of its route, and which fields that pays.
import ./die { Die }
import ./grid { Plot }
import ./route { Tip }
import ./village { Name }

// The village that holds each field.
pub type Fields = Map<Plot, Name>

// A landing that pays yields as much grain as the die's bottom face shows.
pub data Landing { tip: Tip, die: Die, paid_to: Name? }

pub data Descent { number: Size, landings: List<Landing> }

// The faces that a village's fields were paid for.
pub spec fn yield_for(name: Name, landings: [Landing]) -> Int {
  landings.filter(landing => landing.paid_to == name).sum(landing => landing.die.bottom)
}

pub fn Descent.harvest_of(self, name: Name) -> Int {
  claim result == yield_for(name, @landings)

  @landings.sum(landing => if landing.paid_to == name { landing.die.bottom } else { 0 })
}

// Each landing's die is the one before it, tipped once in the direction that it moved.
pub spec fn rolls_from(start: Die, landings: [Landing]) -> Bool {
  every i, landing in landings {
    landing.die == (if i == 0 { start } else { landings[i - 1].die }).tipped(landing.tip.heading)
  }
}

// A field pays its own village when the die first lands on it, and nothing else pays.
pub spec fn pays_first_touches(fields: Fields, landings: [Landing]) -> Bool {
  every i, landing in landings {
    was_touched = any j in 0..i { landings[j].tip.onto == landing.tip.onto }
    landing.paid_to == if was_touched { none } else { fields.get(landing.tip.onto) }
  }
}

pub spec fn pays_no_field_twice(landings: [Landing]) -> Bool {
  every i, later in landings {
    every earlier in landings[..i] {
      earlier.paid_to is none or later.paid_to is none or earlier.tip.onto != later.tip.onto
    }
  }
}

pub fn reap(start: Die, tips: [Tip], fields: Fields) -> List<Landing> {
  claim result.map(landing => landing.tip) == tips
  claim rolls_from(start, result)
  claim pays_first_touches(fields, result)
  claim pays_no_field_twice(result)

  var landings = List<Landing>()
  for tip in tips {
    die = (landings.last()?.die else start).tipped(tip.heading)
    was_touched = landings.any(earlier => earlier.tip.onto == tip.onto)
    landings.push(Landing {
      tip,
      die,
      paid_to: if was_touched { none } else { fields.get(tip.onto) },
    })
  }

  landings
}
