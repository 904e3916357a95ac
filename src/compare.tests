import ./basis { Entry }
import ./samples { SampleFunction, set_of }

fn report(first: BasisSet, second: BasisSet) -> List<Text> {
  differences(first, second).map(difference => difference.describe("a", "b"))
}

fn hydrogen(texts: List<Str>) -> BasisSet { set_of([(:hydrogen, texts)]) }

test "order, spelling and zero weights make no difference" {
  first = set_of([(:hydrogen, ["s 2:0.5 1:0.25", "p 1:1"]), (:carbon, ["s 3:1"])])
  second = set_of([(:carbon, ["s 3:1 9:0"]), (:hydrogen, ["p 1:1", "s 1.0:.25 2D0:.50"])])
  expect report(first, second) == []
}

test "the last digit, a sign, a factor or the orbital type makes a difference" {
  changed =
    each("s 2.00000000000000000001:1", "s 2:1.00000000000000000001", "s 2:-1", "s 2:2", "p 2:1")
  expect report(hydrogen(["s 2:1"]), hydrogen([changed])).size == 2
}

test "the same terms in other functions are different" {
  expect report(hydrogen(["s 2:1 1:1"]), hydrogen(["s 2:1", "s 1:1"])) == [
    "H: only in a: s (2.0, 1.0) (1.0, 1.0)",
    "H: only in b: s (2.0, 1.0)",
    "H: only in b: s (1.0, 1.0)",
  ]
}

test "a repeated function counts each time" {
  expect report(hydrogen(["s 2:1"]), hydrogen(["s 2:1", "s 2:1"])) == ["H: only in b: s (2.0, 1.0)"]
}

test "an element that one set lacks is a difference" {
  expect report(hydrogen(["s 2:1"]), set_of([(:helium, ["s 2:1"])]))
    == ["H: only in a", "He: only in b"]
}

test "a set equals itself reversed, and differs by each function that's added" (
  common: List<SampleFunction>,
  added: List<SampleFunction>,
) {
  functions = common.map(sample => sample.function())
  more = added.map(sample => sample.function()) + functions.reversed()
  first: BasisSet = Map.of_pairs([(:neon, Entry { functions })])
  second: BasisSet = Map.of_pairs([(:neon, Entry { functions: more })])
  expect differences(first, second).size == added.size
  expect differences(second, first).size == added.size
}
