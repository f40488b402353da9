// The four legs, and a record that holds one value for each.

// `ahead` and `right` say where the hoof stands at rest, in millimeters from the body's middle.
pub table Leg | label: Str   | initials: Str | ahead: Int | right: Int {
  left_hind   | "Left hind"  | "LH"          | -560       | -200
  left_fore   | "Left fore"  | "LF"          | 560        | -120
  right_hind  | "Right hind" | "RH"          | -560       | 200
  right_fore  | "Right fore" | "RF"          | 560        | 120
}

pub fn Leg.is_fore(self) -> Bool { self is :left_fore | :right_fore }

// The other leg of the same pair.
pub table partner_of(leg: Leg) -> Leg {
  :left_hind  => :right_hind
  :left_fore  => :right_fore
  :right_hind => :left_hind
  :right_fore => :left_fore
}

pub data Legs<T> { left_hind: T, left_fore: T, right_hind: T, right_fore: T }

pub fn each_leg<T>(value_for: fn(Leg) -> T) -> Legs<T> {
  Legs {
    left_hind: value_for(:left_hind),
    left_fore: value_for(:left_fore),
    right_hind: value_for(:right_hind),
    right_fore: value_for(:right_fore),
  }
}

pub fn Legs.at(self, leg: Leg) -> read T {
  match leg {
    :left_hind => @left_hind
    :left_fore => @left_fore
    :right_hind => @right_hind
    :right_fore => @right_fore
  }
}
