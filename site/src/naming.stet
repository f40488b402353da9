// Names a gait from the timing of its footfalls, roughly as Hildebrand classed them.
import ./gait { Gait, shifting_keeps_the_rhythm }
import ./legs { Leg }
import ./limp { Severity, lameness, severity_of }

pub table Pattern   | label: Str          | description: Str {
  walk              | "Walk"              | "Each hind hoof is followed by the fore hoof on its own side."
  amble             | "Amble"             | "The order of a walk, but hurried, with the hooves mostly in the air."
  diagonal_walk     | "Diagonal walk"     | "Each hind hoof is followed by the opposite fore, as a monkey walks."
  diagonal_amble    | "Diagonal amble"    | "Each hind hoof is followed by the opposite fore, at a run."
  trot              | "Trot"              | "Each hind hoof lands with the opposite fore, or nearly."
  pace              | "Pace"              | "The two legs on each side swing together, as a camel's do."
  canter            | "Canter"            | "A hind hoof, then a diagonal pair, then the leading fore."
  transverse_gallop | "Transverse gallop" | "Hinds and fores lead on the same side, as cattle and horses run."
  rotary_gallop     | "Rotary gallop"     | "Hinds and fores lead on opposite sides, as a greyhound runs."
  half_bound        | "Half bound"        | "The hinds push off together, and the fores land in turn."
  bound             | "Bound"             | "Both hinds, then both fores, like a calf let out in spring."
  pronk             | "Pronk"             | "All four hooves land at once, as a springbok's do."
  irregular         | "Irregular"         | "These footfalls match no usual gait, and will read as a stumble."
}

pub type Side = left | right

// A sore leg is spared, so it's on the ground for less time than its partner.
pub data Limp { leg: Leg, severity: Severity }

pub data GaitName { pattern: Pattern, lead: Side?, fore_limp: Limp?, hind_limp: Limp? }

pub fn name_of(gait: Gait) -> GaitName { classify(gait.rhythm()) }

pub proof fn shifting_keeps_the_name(gait: Gait, amount: Int) {
  claim name_of(gait.shifted(amount)) == name_of(gait)

  shifting_keeps_the_rhythm(gait, amount)
}

fn classify(gait: Gait) -> GaitName {
  is_symmetrical =
    alternate(gait, :left_hind, :right_hind) and alternate(gait, :left_fore, :right_fore)
  pattern = if is_symmetrical { symmetrical_pattern(gait) } else { asymmetrical_pattern(gait) }
  has_lead = pattern is :canter | :transverse_gallop | :rotary_gallop | :half_bound
  GaitName {
    pattern,
    lead: if has_lead { some(lead_of(gait, :left_fore, :right_fore)) } else { none },
    fore_limp: limp_in(gait, :left_fore, :right_fore),
    hind_limp: limp_in(gait, :left_hind, :right_hind),
  }
}

fn symmetrical_pattern(gait: Gait) -> Pattern {
  if together(gait, :left_hind, :right_fore) and together(gait, :right_hind, :left_fore) {
    return :trot
  }

  if together(gait, :left_hind, :left_fore) and together(gait, :right_hind, :right_fore) {
    return :pace
  }

  left_is_lateral = gait.lag(:left_hind, :left_fore) < gait.lag(:left_hind, :right_fore)
  right_is_lateral = gait.lag(:right_hind, :right_fore) < gait.lag(:right_hind, :left_fore)
  four_beat_pattern(left_is_lateral, right_is_lateral, is_running(gait))
}

// A side is lateral if its hind hoof is followed by its own fore hoof, and not the opposite one.
table four_beat_pattern(left_is_lateral: Bool, right_is_lateral: Bool, runs: Bool) -> Pattern {
  true  | true  | false => :walk
  true  | true  | true  => :amble
  false | false | false => :diagonal_walk
  false | false | true  => :diagonal_amble
  _     | _     | _     => :irregular
}

fn asymmetrical_pattern(gait: Gait) -> Pattern {
  fores_together = together(gait, :left_fore, :right_fore)
  if together(gait, :left_hind, :right_hind) {
    if not fores_together { return :half_bound }
    all_together = Leg.all.all(a => Leg.all.all(b => together(gait, a, b)))
    return if all_together { :pronk } else { :bound }
  }

  if fores_together or not is_running(gait) { return :irregular }
  lead = lead_of(gait, :left_fore, :right_fore)
  if lead != lead_of(gait, :left_hind, :right_hind) { return :rotary_gallop }
  has_diagonal_pair = match lead {
    :left => together(gait, :left_hind, :right_fore)
    :right => together(gait, :right_hind, :left_fore)
  }

  if has_diagonal_pair { :canter } else { :transverse_gallop }
}

fn frames_apart(gait: Gait, a: Leg, b: Leg) -> Int { min(gait.lag(a, b), gait.lag(b, a)) }

// Landings within 8% of a cycle count as one beat.
fn together(gait: Gait, a: Leg, b: Leg) -> Bool {
  claim result == is_one_beat(gait, a, b)

  100 * frames_apart(gait, a, b) <= 8 * gait.frames
}

// An even pair lands 50% of a cycle apart. The margin leaves room for the hitch of a limp.
fn alternate(gait: Gait, a: Leg, b: Leg) -> Bool {
  100 * frames_apart(gait, a, b) >= 36 * gait.frames
}

// Whether the hooves, taken together, spend more time in the air than on the ground.
pub fn is_running(gait: Gait) -> Bool { Leg.all.sum(leg => gait.planted(leg)) < 2 * gait.frames }

// The leading leg of a pair is the one that lands second, and so farther ahead.
fn lead_of(gait: Gait, left: Leg, right: Leg) -> Side {
  if gait.lag(left, right) <= gait.lag(right, left) { :right } else { :left }
}

fn limp_in(gait: Gait, left: Leg, right: Leg) -> Limp? {
  difference = gait.planted(left) - gait.planted(right)
  severity = try severity_of(100 * difference.abs() / gait.frames)
  Limp { leg: if difference < 0 { left } else { right }, severity }
}

// Such as "Canter, right lead".
pub fn GaitName.title(self) -> Text {
  if @lead is some(side) { "{@pattern.label}, {side.name} lead" } else { @pattern.label }
}

pub fn GaitName.limps(self) -> List<Limp> { [@hind_limp, @fore_limp].filter_map(limp => limp) }

// Such as "with a slight limp on the left hind".
pub fn GaitName.soundness(self) -> Text {
  phrases =
    @limps().map(limp => "a {limp.severity.name} limp on the {limp.leg.label.lower_ascii()}")
  if phrases.is_empty() { "with no limp" } else { "with {phrases.join(" and ")}" }
}

pub fn GaitName.in_full(self) -> Text { "{@title()} {@soundness()}" }

// A film that blamed the wrong leg would teach its viewers to treat the wrong foot.
pub proof fn only_a_spared_leg_is_called_lame(gait: Gait) {
  claim if name_of(gait).fore_limp is some(limp) {
    limp.leg.is_fore()
      and gait.planted(limp.leg) < max(gait.planted(:left_fore), gait.planted(:right_fore))
  }

  claim if name_of(gait).hind_limp is some(limp) {
    not limp.leg.is_fore()
      and gait.planted(limp.leg) < max(gait.planted(:left_hind), gait.planted(:right_hind))
  }
}

// README.md's borders are written out again from here on, so that the code's can't move alone.
pub proof fn limps_are_graded_from_5_13_and_22_percent(gait: Gait) {
  claim name_of(gait).fore_limp?.severity == grade(gait, :left_fore, :right_fore)
  claim name_of(gait).hind_limp?.severity == grade(gait, :left_hind, :right_hind)
}

// So a claim about a leg's lameness is a claim about what the page says of it.
pub proof fn a_leg_is_called_as_lame_as_it_is(gait: Gait, leg: Leg) {
  spec limp = if leg.is_fore() { name_of(gait).fore_limp } else { name_of(gait).hind_limp }
  claim lameness(gait, leg)
    == if limp is some(named) and named.leg == leg { 1 + Int(named.severity) } else { 0 }

  limps_are_graded_from_5_13_and_22_percent(gait)
}

spec fn grade(gait: Gait, left: Leg, right: Leg) -> Severity? {
  spared = (gait.planted(left) - gait.planted(right)).abs()
  if 100 * spared >= 22 * gait.frames { return :severe }
  if 100 * spared >= 13 * gait.frames { return :marked }
  if 100 * spared >= 5 * gait.frames { return :slight }
  none
}

pub proof fn landings_within_8_percent_are_one_beat(gait: Gait) {
  spec pattern = name_of(gait).pattern
  spec hinds = is_one_beat(gait, :left_hind, :right_hind)
  spec fores = is_one_beat(gait, :left_fore, :right_fore)
  spec left_diagonal = is_one_beat(gait, :right_hind, :left_fore)
  spec right_diagonal = is_one_beat(gait, :left_hind, :right_fore)
  claim (pattern is :half_bound | :bound | :pronk) == hinds
  claim (pattern is :bound | :pronk) == (hinds and fores)
  claim (pattern is :pronk) == every a: Leg {
    every b: Leg { is_one_beat(gait, a, b) }
  }

  claim if pattern is :trot { left_diagonal and right_diagonal }
  claim if pattern is :canter { left_diagonal or right_diagonal }
  claim if pattern is :pace {
    is_one_beat(gait, :left_hind, :left_fore) and is_one_beat(gait, :right_hind, :right_fore)
  }
}

// The landings may be close across the end of the loop.
spec fn is_one_beat(gait: Gait, a: Leg, b: Leg) -> Bool {
  apart = (gait.start(a) - gait.start(b)).abs()
  100 * apart <= 8 * gait.frames or 100 * apart >= 92 * gait.frames
}

// The legs in the order that they land, from the left hind. Those that share a frame share a list.
pub fn beats_of(gait: Gait) -> List<List<Leg>> {
  List
    .filled_by(gait.frames, frame => Leg.all.filter(leg => gait.lag(:left_hind, leg) == frame))
    .filter(beat => not beat.is_empty())
}
