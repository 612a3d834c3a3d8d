// What a caller asks, and the mistakes for which a question is refused.

pub data Puzzle {
  symbols: List<Text>,
  // Has an item for each position of the sequence, which is none where it's still to be filled.
  known: List<Text?>,
}

pub type Mistake = repeated_symbol(Text) | unknown_symbol(Text)

pub Mistake is Shown {
  fn text(self) -> Text {
    match self {
      :repeated_symbol(symbol) => "the symbol \"{symbol}\" is listed twice"
      :unknown_symbol(symbol) => "\"{symbol}\" isn't one of the puzzle's symbols"
    }
  }
}

// Fails with the first mistake. Left alone, a misspelled name would look like a puzzle that has no
// completion, and a repeated one would count each completion twice.
pub fn Puzzle.check(self) fails Mistake {
  for at, symbol in @symbols {
    if @symbols[..at].has(symbol) { fail :repeated_symbol(symbol) }
  }

  for cell in @known {
    if cell is some(symbol) { @check_symbol(symbol) }
  }
}

fn Puzzle.check_symbol(self, symbol: Str) fails Mistake {
  if not @symbols.has(symbol) { fail :unknown_symbol(symbol) }
}
