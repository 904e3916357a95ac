// A block is what every dialect writes under a header: a row for each exponent, and a column of
// weights for each function.
import ./basis { Exponent, Function, Orbital, Primitive }
import ./number { Number }

pub data Row { exponent: Exponent, weights: List<Number> }

// Each column has its own orbital type, so a combined block has `[:s, :p]`.
pub data Block { columns: List<Orbital>, rows: List<Row> }
  where every row in rows { row.weights.size == columns.size }

pub fn Block.functions(self) -> List<Function> {
  List.filled_by(@columns.size, column => Function(@columns[column], terms_in(@rows, column)))
}

fn terms_in(rows: [Row], column: Size) -> List<Primitive> {
  rows.map(row => Primitive { exponent: row.exponent, weight: row.weights[column] })
}

// Puts the functions side by side in one block. Where one lacks a row's exponent, its weight is 0.
pub fn tabulate(functions: [Function]) -> Block {
  var rows = List<Row>()
  for width, function in functions { rows = with_column(rows, width, function.primitives) }
  Block { columns: functions.map(function => function.orbital), rows }
}

// Merges the terms into rows that have `width` columns so far. Both have their largest exponent
// first. A row takes at most one term, so an exponent that a function repeats gets several rows.
fn with_column(take rows: List<Row>, width: Size, terms: [Primitive]) -> List<Row> {
  var merged = List<Row>(), next = 0
  for row in take rows {
    while next < terms.size and terms[next].exponent > row.exponent {
      merged.push(new_row(terms[next], width))
      next += 1
    }

    var weight = Number.zero()
    if next < terms.size and terms[next].exponent == row.exponent {
      weight = terms[next].weight
      next += 1
    }

    Row { exponent, weights } = take row
    merged.push(Row { exponent, weights: weights + [weight] })
  }

  for term in terms[next..] { merged.push(new_row(term, width)) }
  merged
}

fn new_row(term: Primitive, width: Size) -> Row {
  Row { exponent: term.exponent, weights: List.filled(width, Number.zero()) + [term.weight] }
}
