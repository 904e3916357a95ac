import ./samples { SampleFunction, function, functions }

fn shown(block: Block) -> List<Text> {
  block.rows.map(row => "{row.exponent} {row.weights.map(weight => weight.text()).join(" ")}")
}

expect function("s 1:0.5 3:0.25 2:0") == function("s 3.0:.25 1.0:.50")
expect function("s 1:0.5 1:0.5") != function("s 1:0.5")

test "equal exponents share a row, and the gaps are zeros" {
  block = tabulate(functions(["s 10:0.1 2:0.9", "s 2.00:1", "s 30:0.2 3:0.3 0.1:0.5"]))
  expect shown(block) == [
    "30.0 0.0 0.0 0.2",
    "10.0 0.1 0.0 0.0",
    "3.0 0.0 0.0 0.3",
    "2.0 0.9 1.0 0.0",
    "0.1 0.0 0.0 0.5",
  ]
}

test "exponents that are only close don't share a row" {
  block = tabulate(functions(["s 0.5:1", "s 0.50000000000000000001:1"]))
  expect shown(block) == ["0.50000000000000000001 0.0 1.0", "0.5 1.0 0.0"]
}

test "an exponent that a function repeats keeps both of its weights" {
  expect shown(tabulate(functions(["s 2:1", "s 2:0.3 2:0.7"]))) == ["2.0 1.0 0.7", "2.0 0.0 0.3"]
}

test "a block has the functions that it was made from, in as few rows as it can" (
  samples: List<SampleFunction>,
) {
  given = samples.map(sample => sample.function())
  block = tabulate(given)
  expect block.functions() == given
  for row in block.rows {
    most_uses = given.map(one => one.exponents().count(exponent => exponent == row.exponent)).max()
    expect block.rows.count(other => other.exponent == row.exponent) == most_uses
  }
}
