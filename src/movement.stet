// What operators do with bins.
import json { Json }
import ./terms { Code, Grams }

pub type Movement = pour(Pour) | draw(Draw) | transfer(Transfer) | cleanout(Cleanout)
pub Movement is Json { tag = :member("kind") }

pub data Pour { lot: Code, bin: Code, grams: Grams }
pub data Draw { bin: Code, batch: Code, grams: Grams }

pub data Transfer { from: Code, to: Code, grams: Grams }
  where from != to, "must be between two bins"

// A complete one, which leaves nothing in the bin.
pub data Cleanout { bin: Code }
