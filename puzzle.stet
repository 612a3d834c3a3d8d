// What a caller asks, and the mistakes for which a question is refused.
import ./meaning { has_mistake, is_sound, is_well_formed }

pub data Puzzle {
  symbols: List<Text>,
  // Has an item for each position of the sequence, which is none where it's still to be filled.
  known: List<Text?>,
  rules: List<Rule> = [],
  shape: Shape = :straight,
  costs: List<Cost> = [],
  start_costs: List<StartCost> = [],
}

// In a circle, the first position follows the last.
pub type Shape = straight | circular

// A rule names a group of symbols, and treats all of a group's symbols alike. A `max` of none is
// no limit.
pub type Rule =
  // Each unbroken run of these symbols is from `min` to `max` long. There needn't be any.
  | run_length(symbols: List<Text>, min: Size, max: Size?)
  // When a run of these symbols ends, and was at least `from_length` long, the next `count`
  // positions hold symbols of `then`. Those that would be past the end of a straight row needn't.
  | after_run(symbols: List<Text>, from_length: Size, then: List<Text>, count: Size)
  // No symbol of `first` is directly followed by one of `second`. The other order is still allowed.
  | never_next(first: List<Text>, second: List<Text>)
  // From `min` to `max` positions hold one of these symbols.
  | total(symbols: List<Text>, min: Size, max: Size?)
  // Every stretch of `width` consecutive positions holds from `min` to `max` of these symbols. In a
  // circle one starts at each position, and goes round as often as it takes. A straight row that's
  // shorter than the width has to fit in a stretch that obeys the rule.
  | window_total(symbols: List<Text>, width: Size, min: Size, max: Size?)
  // From `min` to `max` of these positions, counted from 0, hold one of these symbols. A position
  // that's listed twice counts once.
  | chosen_total(symbols: List<Text>, positions: List<Size>, min: Size, max: Size?)

// What it costs to use a symbol at one position, counted from 0, or at any position if that's none.
// The costs that apply are added up, at known positions too. A negative one is a preference.
pub data Cost { symbol: Text, amount: Int, position: Size? = none }

// What it costs to start a run of these symbols. Each run pays once, even if it opens the row,
// crosses a circle's join or fills the circle. These add to each other and to the other costs.
pub data StartCost { symbols: List<Text>, amount: Int }

pub type Mistake =
  | repeated_symbol(Text)
  | unknown_symbol(Text)
  | min_above_max(min: Size, max: Size)
  | no_such_position(Size)
  | too_many_costs(count: Size, positions: Size)
  | no_such_chosen_position(Size)
  | zero_width
  | min_above_width(min: Size, width: Size)

pub Mistake is Shown {
  fn text(self) -> Text {
    match self {
      :repeated_symbol(symbol) => "the symbol \"{symbol}\" is listed twice"
      :unknown_symbol(symbol) => "\"{symbol}\" isn't one of the puzzle's symbols"
      :min_above_max(min, max) => "a rule's minimum of {min} is above its maximum of {max}"
      :no_such_position(at) => "a cost is for position {at}, which is past the sequence's end"
      :too_many_costs(count, positions) =>
        "{count} costs over {positions} positions could add up to more than an i128 holds"
      :no_such_chosen_position(at) =>
        "a chosen total lists position {at}, which is past the sequence's end"
      :zero_width => "a window total has a width of 0"
      :min_above_width(min, width) =>
        "a window total's minimum of {min} is above its width of {width}"
    }
  }
}

// Fails with the first mistake. Left alone, a misspelled name would look like a puzzle that has no
// completion, and a repeated one would count each completion twice.
pub fn Puzzle.check(self) fails Mistake {
  claim succeeds == is_well_formed(self)
  claim if fails mistake { has_mistake(self, mistake) }

  for at, symbol in @symbols {
    if @symbols[..at].has(symbol) { fail :repeated_symbol(symbol) }
  }

  for cell in @known {
    if cell is some(symbol) { @check_symbol(symbol) }
  }

  for rule in @rules { @check_rule(rule) }

  for cost in @costs {
    @check_symbol(cost.symbol)
    if cost.position is some(at) and at >= @known.size { fail :no_such_position(at) }
  }

  for cost in @start_costs { @check_group(cost.symbols) }

  check_cost_count(@costs.size + @start_costs.size, @known.size)
}

fn Puzzle.check_rule(self, rule: Rule) fails Mistake {
  proved require @rules.has(rule)
  claim succeeds == is_sound(rule, @symbols, @known.size)
  claim if fails mistake { has_mistake(self, mistake) }

  match rule {
    :run_length(symbols, min, max) | :total(symbols, min, max) => {
      @check_group(symbols)
      check_limits(min, max)
    }
    :after_run(first, _, second, _) | :never_next(first, second) => {
      @check_group(first)
      @check_group(second)
    }
    :window_total(symbols, width, min, max) => {
      @check_group(symbols)
      check_limits(min, max)
      if width == 0 { fail :zero_width }
      if min > width { fail :min_above_width(min, width) }
    }
    :chosen_total(symbols, positions, min, max) => {
      @check_group(symbols)
      check_limits(min, max)
      check_positions(positions, @known.size)
    }
  }
}

fn Puzzle.check_group(self, group: [Text]) fails Mistake {
  for symbol in group { @check_symbol(symbol) }
}

fn Puzzle.check_symbol(self, symbol: Str) fails Mistake {
  if not @symbols.has(symbol) { fail :unknown_symbol(symbol) }
}

fn check_limits(min: Size, max: Size?) fails Mistake {
  if max is some(most) and min > most { fail :min_above_max(min, most) }
}

fn check_positions(positions: [Size], length: Size) fails Mistake {
  for at in positions {
    if at >= length { fail :no_such_chosen_position(at) }
  }
}

// Each cost could be charged at each position, and an i128 holds any sum of under 2^64 Ints.
fn check_cost_count(count: Size, positions: Size) fails Mistake {
  if i128(count) * positions > u64.max_value() { fail :too_many_costs(count, positions) }
}

// Returns a symbol's place in the list.
pub fn Puzzle.number_of(self, symbol: Str) -> Size {
  proved require @symbols.has(symbol)

  @symbols.find(symbol) else panic("a puzzle's symbols are checked first")
}
