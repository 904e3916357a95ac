import ./samples { SampleFunction, functions }

// Describes each block by its columns and its number of rows, as in "sp 2".
fn shapes(texts: [Str], layout: Layout) -> List<Text> {
  arrange(functions(texts), layout).map(block => {
    "{block.columns.map(orbital => "{orbital.name}").join("")} {block.rows.size}"
  })
}

test "each layout groups a split-valence set in its own way" {
  set: List<Str> = [
    "d 0.8:1", "p 7:0.1 2:0.3", "s 99:0.2 20:0.8", "s 7:-0.1 2:0.9", "s 0.2:1", "p 0.2:1",
  ]
  expect shapes(set, :separate) == ["s 2", "s 2", "s 1", "p 2", "p 1", "d 1"]
  expect shapes(set, :sp) == ["s 2", "sp 2", "sp 1", "d 1"]
  expect shapes(set, :general) == ["sss 5", "pp 3", "d 1"]
}

test "s and p are combined only if all of their exponents are exactly equal" {
  expect shapes(["s 2:1 0.5:1", "p 2.0:1 5D-1:1"], :sp) == ["sp 2"]
  expect shapes(["s 2:1 0.5:1", "p 2:1 0.50000000000000000001:1"], :sp) == ["s 2", "p 2"]
  expect shapes(["s 2:1 0.5:1", "p 2:1"], :sp) == ["s 2", "p 1"]
  expect shapes(["s 2:1", "d 2:1"], :sp) == ["s 1", "d 1"]
}

test "a p function is combined just once" {
  expect shapes(["s 2:1", "s 2:1", "p 2:1"], :sp) == ["sp 1", "s 1"]
}

test "no layout loses, adds or changes a function" (samples: List<SampleFunction>, layout: Layout) {
  given = samples.map(sample => sample.function())
  arranged = arrange(given, layout).flat_map(block => block.functions())
  expect arranged.size == given.size
  for function in given {
    expect arranged.count(other => other == function) == given.count(other => other == function)
  }
}
