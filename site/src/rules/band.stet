// The two kinds of evening, and the steps that each has.
import json { Json }
import ./step { Step }

pub type Band = village | big

pub Band is Json

pub fn Band.title(self) -> Text { "The {@name} band" }

pub table knows(band: Band, step: Step) -> Bool {
  :big     | _                                     => true
  :village | :insert(_, _) or :swap(_) or :reverse => true
  :village | :drop(_, _) or :replace(_, _)         => false
}

pub spec fn knows_all(band: Band, steps: [Step]) -> Bool {
  every step in steps { knows(band, step) }
}
