// The three legs, and a record that holds something for each.
import json { Json }

pub type Leg = nose | left | right
pub Leg is Json

pub data PerLeg<T> { nose: T, left: T, right: T }

pub fn per_leg<T>(value_for: fn(Leg) -> T) -> PerLeg<T> {
  PerLeg { nose: value_for(:nose), left: value_for(:left), right: value_for(:right) }
}

pub fn PerLeg.at(self, leg: Leg) -> edit T {
  match leg {
    :nose => @nose
    :left => @left
    :right => @right
  }
}

// The claims about each leg find it by `at`, so they wouldn't notice if that mixed two legs up.
pub proof fn legs_are_found_by_name(values: PerLeg<Int>) {
  claim values.at(:nose) == values.nose
  claim values.at(:left) == values.left
  claim values.at(:right) == values.right
}

pub fn PerLeg.any(self, matches: fn(T) -> Bool) -> Bool {
  matches(@nose) or matches(@left) or matches(@right)
}

pub fn PerLeg.all(self, matches: fn(T) -> Bool) -> Bool {
  matches(@nose) and matches(@left) and matches(@right)
}
