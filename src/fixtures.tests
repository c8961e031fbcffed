// Short ways for tests to write movements.
import ./movement { Cleanout, Draw, Movement, Pour, Transfer }
import ./terms { Code, Grams }

pub fn pour(lot: Code, bin: Code, grams: Grams) -> Movement { :pour(Pour { lot, bin, grams }) }

pub fn draw(bin: Code, batch: Code, grams: Grams) -> Movement { :draw(Draw { bin, batch, grams }) }

pub fn transfer(from: Code, to: Code, grams: Grams) -> Movement {
  :transfer(Transfer { from, to, grams })
}

pub fn cleanout(bin: Code) -> Movement { :cleanout(Cleanout { bin }) }
