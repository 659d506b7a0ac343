// F-stops, counted in third stops from f/1, and their labels.

// The standard series of whole stops. Its numbers are rounded by custom and not by any one rule.
const series: [Str] = [
  "0.5", "0.7", "1", "1.4", "2", "2.8", "4", "5.6", "8", "11", "16", "22", "32", "45", "64", "90",
  "128", "180", "256",
]

pub const widest = -6     // f/0.5
pub const narrowest = 50  // f/256+2/3

pub type Thirds = Int where widest <= it <= narrowest

// What a label says of the thirds that are left over after its whole stops.
pub fn thirds_suffix(thirds: Int) -> Str {
  match thirds.floor_mod(3) {
    0 => ""
    1 => "+1/3"
    else => "+2/3"
  }
}

// How an f-stop between whole stops is written: as "f/5.6+1/3", or as a camera's "f/6.3".
pub type Spelling = standard | camera

pub fn label(thirds: Thirds, spelling: Spelling = :standard) -> Text {
  match spelling {
    :standard => standard_label(thirds)
    :camera => camera_labels[thirds - widest]
  }
}

fn standard_label(thirds: Thirds) -> Text {
  "f/{series[(thirds - widest) / 3]}{thirds_suffix(thirds)}"
}

// The prover can't follow `exp2`, but it can read a table.
const camera_labels = List.filled_by(narrowest - widest + 1, i => camera_label(widest + i))

fn camera_label(thirds: Thirds) -> Text {
  if thirds % 3 == 0 { return standard_label(thirds) }
  match thirds {
    // This would round to f/0.6, as the next third does, and so wouldn't read back as itself.
    -5 => standard_label(thirds)
    // Cameras round these two down.
    2 => "f/1.2"
    11 => "f/3.5"
    else => {
      number = (F64(thirds) / 6.0).exp2()
      "f/{number.round_to(if number < 10.0 { 1 } else { 0 })}"
    }
  }
}

// Returns a number of thirds in stops, such as "1.7".
pub fn stops_text(thirds: Int) -> Text { (F64(thirds) / 3.0).to_fixed(1) }

// Returns the count that has this label in either spelling, or none if none does.
pub fn parse(text: Str) -> Thirds? {
  claim if result is some(thirds) { label(thirds) == text or label(thirds, :camera) == text }
  claim if result is none {
    every thirds in widest..=narrowest { label(thirds) != text and label(thirds, :camera) != text }
  }

  for thirds in widest..=narrowest {
    if label(thirds) == text or label(thirds, :camera) == text { return thirds }
  }

  none
}

pub proof fn label_reads_back(thirds: Thirds, spelling: Spelling) {
  claim parse(label(thirds, spelling)) == thirds
}

// An f-stop that the user types, as a want or for --target.
pub data FStop { thirds: Thirds }

pub FStop is Shown {
  fn text(self) -> Text { label(@thirds) }
}

pub FStop is FromText {
  misfit = "must be a standard f-stop, such as f/8 or f/5.6+1/3"

  fn read(text: Str) -> FStop? { FStop { thirds: try parse(text) } }
}
