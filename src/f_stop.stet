// F-stops, counted in third stops from f/1, and their labels.

// The standard series of whole stops. Its numbers are rounded by custom and not by any one rule.
const series: [Str] = [
  "0.5", "0.7", "1", "1.4", "2", "2.8", "4", "5.6", "8", "11", "16", "22", "32", "45", "64", "90",
  "128", "180", "256",
]

pub const widest = -6     // f/0.5
pub const narrowest = 50  // f/256+2/3

pub type Thirds = Int where widest <= it <= narrowest

// What a label says of the thirds that are left over after its whole stops.
pub fn thirds_suffix(thirds: Int) -> Str {
  match thirds.floor_mod(3) {
    0 => ""
    1 => "+1/3"
    else => "+2/3"
  }
}

// Returns a label such as "f/5.6+1/3".
pub fn label(thirds: Thirds) -> Text { "f/{series[(thirds - widest) / 3]}{thirds_suffix(thirds)}" }

// Returns a number of thirds in stops, such as "1.7".
pub fn stops_text(thirds: Int) -> Text { (F64(thirds) / 3.0).to_fixed(1) }

// Returns the count that has this label, or none if none does.
pub fn parse(text: Str) -> Thirds? {
  claim if result is some(thirds) { label(thirds) == text }
  claim if result is none {
    every thirds in widest..=narrowest { label(thirds) != text }
  }

  for thirds in widest..=narrowest {
    if label(thirds) == text { return thirds }
  }

  none
}

pub proof fn label_reads_back(thirds: Thirds) { claim parse(label(thirds)) == thirds }

// An f-stop that the user asks for.
pub data Target { thirds: Thirds }

pub Target is Shown {
  fn text(self) -> Text { label(@thirds) }
}

pub Target is FromText {
  misfit = "must be a standard f-stop, such as f/8 or f/5.6+1/3"

  fn read(text: Str) -> Target? { Target { thirds: try parse(text) } }
}
