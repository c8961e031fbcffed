// How a movement is stored.
part of journal

type Kind = pour | draw | transfer | cleanout | rework
Kind is Row

// A cleanout's bin is its `from_bin`.
data Columns is Row {
  kind: Kind,
  lot: Code? = none,
  from_bin: Code? = none,
  to_bin: Code? = none,
  batch: Code? = none,
  grams: Grams? = none,
}

fn Columns.of(movement: Movement) -> Columns {
  claim result.movement() == some(movement)

  match movement {
    :pour(Pour { lot, bin, grams }) => Columns { kind: :pour, lot, to_bin: bin, grams }
    :draw(Draw { bin, batch, grams }) => Columns { kind: :draw, from_bin: bin, batch, grams }
    :transfer(Transfer { from, to, grams }) => Columns {
      kind: :transfer,
      from_bin: from,
      to_bin: to,
      grams,
    }
    :cleanout(Cleanout { bin }) => Columns { kind: :cleanout, from_bin: bin }
    :rework(Rework { batch, bin, grams }) => Columns { kind: :rework, batch, to_bin: bin, grams }
  }
}

fn Columns.movement(self) -> Movement? {
  match @kind {
    :pour => :pour(Pour { lot: try @lot, bin: try @to_bin, grams: try @grams })
    :draw => :draw(Draw { bin: try @from_bin, batch: try @batch, grams: try @grams })
    :transfer => :transfer(Transfer { from: try @from_bin, to: try @to_bin, grams: try @grams })
    :cleanout => :cleanout(Cleanout { bin: try @from_bin })
    :rework => :rework(Rework { batch: try @batch, bin: try @to_bin, grams: try @grams })
  }
}

fn Columns.stored_movement(self) -> Movement {
  @movement() else panic("the table's checks give each kind its columns")
}
