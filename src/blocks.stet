// A block is what every dialect writes under a header: a row for each exponent, and a column of
// weights for each function.
import ./basis { Exponent, Function, Orbital, Primitive }
import ./number { Number }

pub data Row { exponent: Exponent, weights: List<Number> }

// Each column has its own orbital type, so a combined block has `[:s, :p]`.
pub data Block { columns: List<Orbital>, rows: List<Row> }
  where every row in rows { row.weights.size == columns.size }

// The column has the function's terms, each beside its own exponent, and otherwise only zeros.
pub spec fn Block.holds(self, column: Int, function: Function) -> Bool {
  0 <= column < @columns.size
    and @columns[column] == function.orbital
    and is_permutation(terms_of(@rows, column), function.primitives)
}

spec fn terms_of(rows: [Row], column: Int) -> [Primitive] {
  basis.nonzero(rows.map(row => Primitive { exponent: row.exponent, weight: row.weights[column] }))
}

pub fn Block.functions(self) -> List<Function> {
  claim result.size == @columns.size
  claim every column, function in result { @holds(column, function) }

  List.filled_by(@columns.size, column => Function(@columns[column], terms_in(@rows, column)))
}

fn terms_in(rows: [Row], column: Size) -> List<Primitive> {
  rows.map(row => Primitive { exponent: row.exponent, weight: row.weights[column] })
}

// Puts the functions side by side in one block. Where one lacks a row's exponent, its weight is 0.
pub fn tabulate(functions: [Function]) -> Block {
  claim result.columns.size == functions.size
  claim every column, function in functions { result.holds(column, function) }

  var rows = List<Row>()
  for width, function in functions {
    invariant every column in 0..width { terms_of(rows, column) == functions[column].primitives }

    rows = with_column(rows, width, function.primitives)
  }

  Block { columns: functions.map(function => function.orbital), rows }
}

// Merges the terms into rows that have `width` columns so far. Both have their largest exponent
// first. A row takes at most one term, so an exponent that a function repeats gets several rows.
fn with_column(take rows: List<Row>, width: Size, terms: [Primitive]) -> List<Row> {
  proved require every row in rows { row.weights.size == width }
  claim every row in result { row.weights.size == width + 1 }
  claim every column in 0..width { terms_of(result, column) == terms_of(old rows, column) }
  claim terms_of(result, width) == basis.nonzero(terms)

  var merged = List<Row>(), next = 0
  for at, row in take rows {
    invariant is_merge(merged, (old rows)[..at], width, terms[..next])

    while next < terms.size and terms[next].exponent > row.exponent {
      invariant is_merge(merged, (old rows)[..at], width, terms[..next])

      merged.push(new_row(terms[next], width))
      next += 1
    }

    var weight = Number.zero()
    if next < terms.size and terms[next].exponent == row.exponent {
      weight = terms[next].weight
      next += 1
    }

    Row { exponent, weights } = take row
    merged.push(Row { exponent, weights: weights + [weight] })
  }

  for at in next..terms.size {
    invariant is_merge(merged, old rows, width, terms[..at])

    merged.push(new_row(terms[at], width))
  }

  merged
}

fn new_row(term: Primitive, width: Size) -> Row {
  Row { exponent: term.exponent, weights: List.filled(width, Number.zero()) + [term.weight] }
}

spec fn is_merge(merged: [Row], rows: [Row], width: Int, terms: [Primitive]) -> Bool {
  (every row in merged { row.weights.size == width + 1 })
    and (every column in 0..width { terms_of(merged, column) == terms_of(rows, column) })
    and terms_of(merged, width) == basis.nonzero(terms)
}
