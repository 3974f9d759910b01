// Draws the records, caps, listings and conditions that the package and its model are given.
import random
import totals { Cap, Condition }
import ./model { Caps, Listing, Name, Record }

pub type Digit = Int where 0 <= it <= 2

// The values are those of the labels a to d.
pub data Step { amount: Int, values: [Digit?; 4] }

pub fn Step.record(self) -> Record {
  labels = Name.all.filter_map(name => (Text(name.name), "{try @values[Int(name)]}"))
  Record { amount: @amount, labels }
}

pub fn any_name(edit rng: random.Rng) -> Name { Name.all[rng.below(4)] }

pub fn any_step(edit rng: random.Rng) -> Step {
  var step = Step { amount: rng.below(2000) - 1000, values: [none; 4] }
  for edit value in step.values { value = Digit.of(rng.below(4)) }
  step
}

pub fn any_condition(edit rng: random.Rng) -> Condition {
  name = any_name(edit rng).name
  match rng.below(6) {
    0 | 1 => :equals(name, "{rng.below(3)}")
    2 => :differs(name, "{rng.below(3)}")
    3 => :one_of(name, List.filled_by(rng.below(4), _ => "{rng.below(3)}"))
    4 => :present(name)
    else => :absent(name)
  }
}

// A list may repeat a value, or have one that's never recorded.
pub fn any_caps(edit rng: random.Rng, protect: [Name]) -> Caps {
  general = if rng.below(4) == 0 { none } else { totals.ValueLimit.of(rng.below(3)) }
  own = Name.all.filter(name => not protect.has(name) and rng.below(3) == 0).map(name => Cap {
    name: name.name,
    keep: List.filled_by(rng.below(3), _ => "{rng.below(4)}"),
    places: rng.below(3),
  })

  Caps { general, own }
}

// Most are for labels that have their own caps, and the rest may be for any name.
pub fn any_listings(edit rng: random.Rng, caps: Caps, count: Size, records: Size) -> List<Listing> {
  names = Name.all.map(name => Text(name.name)) + caps.own.flat_map(cap => List.filled(4, cap.name))
  List.filled_by(count, _ => Listing {
    name: names[rng.below(names.size)],
    value: "{rng.below(4)}",
    at: rng.below(records + 1),
  })
}
