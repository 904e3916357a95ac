// A block is what every dialect writes under a header: a row for each exponent, and a column of
// weights for each function.
import ./basis { Exponent, Function, Orbital, Primitive }
import ./number { Number }

pub data Row { exponent: Exponent, weights: List<Number> }

// Each column has its own orbital type, so a combined block has `[:s, :p]`.
pub data Block { columns: List<Orbital>, rows: List<Row> }
  where every row in rows { row.weights.size == columns.size }

// The column has the function's terms, each beside its own exponent, and otherwise only zeros.
pub spec fn Block.holds(self, column: Int, function: Function) -> Bool {
  0 <= column < @columns.size
    and @columns[column] == function.orbital
    and is_permutation(terms_of(@rows, column), function.primitives)
}

pub spec fn Block.exponents(self) -> [Exponent] { exponents_of(@rows) }

spec fn exponents_of(rows: [Row]) -> [Exponent] { rows.map(row => row.exponent) }

spec fn terms_of(rows: [Row], column: Int) -> [Primitive] {
  require every row in rows { 0 <= column < row.weights.size }
  claim result.size <= rows.size

  basis.nonzero(rows.map(row => Primitive { exponent: row.exponent, weight: row.weights[column] }))
}

pub fn Block.functions(self) -> List<Function> {
  claim result.size == @columns.size
  claim every column, function in result { @holds(column, function) }

  List.filled_by(@columns.size, column => Function(@columns[column], terms_in(@rows, column)))
}

fn terms_in(rows: [Row], column: Size) -> List<Primitive> {
  rows.map(row => Primitive { exponent: row.exponent, weight: row.weights[column] })
}

// Puts the functions side by side in one block. Where one lacks a row's exponent, its weight is 0.
pub fn tabulate(functions: [Function]) -> Block {
  claim result.columns.size == functions.size
  claim every column, function in functions { result.holds(column, function) }

  // Functions that have the same exponents share all of their rows.
  claim if functions.size > 0 and have_same_exponents(functions) {
    result.exponents() == functions[0].exponents()
  }

  var rows = List<Row>()
  for width, function in functions {
    invariant every column in 0..width { terms_of(rows, column) == functions[column].primitives }
    invariant if width == 0 {
      rows.is_empty()
    } else if have_same_exponents(functions) {
      exponents_of(rows) == functions[0].exponents()
    } else {
      true
    }

    rows = with_column(rows, width, function.primitives)
  }

  Block { columns: functions.map(function => function.orbital), rows }
}

spec fn have_same_exponents(functions: [Function]) -> Bool {
  every function in functions { function.exponents() == functions[0].exponents() }
}

// Merges the terms into rows that have `width` columns so far. Both have their largest exponent
// first. A row takes at most one term, so an exponent that a function repeats gets several rows.
fn with_column(take rows: List<Row>, width: Size, terms: [Primitive]) -> List<Row> {
  proved require every row in rows { row.weights.size == width }
  claim every row in result { row.weights.size == width + 1 }
  claim every column in 0..width { terms_of(result, column) == terms_of(old rows, column) }
  claim terms_of(result, width) == basis.nonzero(terms)
  spec exponents = terms.map(term => term.exponent)
  spec is_aligned = (old rows).is_empty() or exponents_of(old rows) == exponents
  claim if is_aligned { exponents_of(result) == exponents }

  var merged = List<Row>(), next = 0
  for at, row in take rows {
    invariant is_merge(merged, (old rows)[..at], width, terms[..next])
    invariant if is_aligned { next == at and exponents_of(merged) == exponents[..next] }

    while next < terms.size and terms[next].exponent > row.exponent {
      invariant is_merge(merged, (old rows)[..at], width, terms[..next])
      invariant if is_aligned { next == at and exponents_of(merged) == exponents[..next] }

      merged.push(new_row(terms[next], width))
      next += 1
    }

    var weight = Number.zero()
    if next < terms.size and terms[next].exponent == row.exponent {
      weight = terms[next].weight
      next += 1
    }

    Row { exponent, weights } = take row
    merged.push(Row { exponent, weights: weights + [weight] })
  }

  for at in next..terms.size {
    invariant is_merge(merged, old rows, width, terms[..at])
    invariant if is_aligned { exponents_of(merged) == exponents[..at] }

    merged.push(new_row(terms[at], width))
  }

  merged
}

fn new_row(term: Primitive, width: Size) -> Row {
  Row { exponent: term.exponent, weights: List.filled(width, Number.zero()) + [term.weight] }
}

spec fn is_merge(merged: [Row], rows: [Row], width: Int, terms: [Primitive]) -> Bool {
  (every row in merged { row.weights.size == width + 1 })
    and (every column in 0..width { terms_of(merged, column) == terms_of(rows, column) })
    and terms_of(merged, width) == basis.nonzero(terms)
}
