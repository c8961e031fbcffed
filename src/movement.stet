// What operators do with bins.
import json { Json }
import ./terms { Code, Grams }

pub type Movement =
  | pour(Pour)
  | draw(Draw)
  | transfer(Transfer)
  | cleanout(Cleanout)
  | rework(Rework)

pub Movement is Json { tag = :member("kind") }

pub data Pour { lot: Code, bin: Code, grams: Grams }
pub data Draw { bin: Code, batch: Code, grams: Grams }

pub data Transfer { from: Code, to: Code, grams: Grams }
  where from != to, "must be between two bins"

// A complete one, which leaves nothing in the bin.
pub data Cleanout { bin: Code }

// Some of a batch, tipped back into a bin.
pub data Rework { batch: Code, bin: Code, grams: Grams }

// Which record a movement is, and when it happened.
pub data Stamp { id: Int, at: Moment }

// Movements in time order, and each one's stamp. Tracing needs only the first list.
pub data History { movements: List<Movement>, stamps: List<Stamp> }
  where movements.size == stamps.size
