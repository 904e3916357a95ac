import ./samples { set_of }

fn sources() -> List<BasisSet> {
  [
    set_of([(:hydrogen, ["s 1:1"]), (:carbon, ["s 2:1"])]),
    set_of([(:hydrogen, ["s 3:1"]), (:oxygen, ["s 4:1"])]),
  ]
}

fn spare() -> BasisSet { set_of([(:hydrogen, ["s 5:1"]), (:oxygen, ["s 6:1"])]) }
fn ask(element: Element, source: Size) -> Request { Request { element, source } }

test "each element comes from its own source, in the order asked" {
  mixed = assemble([ask(:carbon, 0), ask(:hydrogen, 1)], sources(), none)
  expect mixed == set_of([(:carbon, ["s 2:1"]), (:hydrogen, ["s 3:1"])])
  expect mixed.keys() == [:carbon, :hydrogen]
}

test "a missing element isn't filled from another source that has it" {
  expect assemble([ask(:hydrogen, 1), ask(:oxygen, 0)], sources(), none) fails MixError.missing(
    Request { element: :oxygen, source: 0 }
  )
}

test "the fallback fills only what's missing" {
  expect assemble([ask(:hydrogen, 0), ask(:oxygen, 0)], sources(), spare())
    == set_of([(:hydrogen, ["s 1:1"]), (:oxygen, ["s 6:1"])])
  expect assemble([ask(:carbon, 1)], sources(), spare()) fails MixError.missing(_)
}

test "an element can't be taken twice" {
  expect assemble(
    [ask(:hydrogen, 0), ask(:hydrogen, 1)],
    sources(),
    none,
  ) fails MixError.named_twice(:hydrogen)
}
