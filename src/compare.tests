import ./basis { Entry }
import ./samples { SampleFunction, potential_of, set_of }

fn report(first: BasisSet, second: BasisSet) -> List<Text> {
  differences(first, second).map(difference => difference.describe("a", "b"))
}

fn hydrogen(texts: List<Str>) -> BasisSet { set_of([(:hydrogen, texts)]) }

test "order, spelling and zero weights make no difference" {
  first = set_of([(:hydrogen, ["s 2:0.5 1:0.25", "p 1:1"]), (:carbon, ["s 3:1"])])
  second = set_of([(:carbon, ["s 3:1 9:0"]), (:hydrogen, ["p 1:1", "s 1.0:.25 2D0:.50"])])
  expect report(first, second) == []
}

test "the last digit, a sign, a factor or the orbital type makes a difference" {
  changed =
    each("s 2.00000000000000000001:1", "s 2:1.00000000000000000001", "s 2:-1", "s 2:2", "p 2:1")
  expect report(hydrogen(["s 2:1"]), hydrogen([changed])).size == 2
}

test "the same terms in other functions are different" {
  expect report(hydrogen(["s 2:1 1:1"]), hydrogen(["s 2:1", "s 1:1"])) == [
    "H: only in a: s (2.0, 1.0) (1.0, 1.0)",
    "H: only in b: s (2.0, 1.0)",
    "H: only in b: s (1.0, 1.0)",
  ]
}

test "a repeated function counts each time" {
  expect report(hydrogen(["s 2:1"]), hydrogen(["s 2:1", "s 2:1"])) == ["H: only in b: s (2.0, 1.0)"]
}

test "an element that one set lacks is a difference" {
  expect report(hydrogen(["s 2:1"]), set_of([(:helium, ["s 2:1"])]))
    == ["H: only in a", "He: only in b"]
}

test "a set equals itself reversed, and differs by each function that's added" (
  common: List<SampleFunction>,
  added: List<SampleFunction>,
) {
  functions = common.map(sample => sample.function())
  more = added.map(sample => sample.function()) + functions.reversed()
  first: BasisSet = Map.of_pairs([(:neon, Entry { functions })])
  second: BasisSet = Map.of_pairs([(:neon, Entry { functions: more })])
  expect differences(first, second).size == added.size
  expect differences(second, first).size == added.size
}

fn iodine(core: Size, parts: List<Str>) -> BasisSet {
  var set = set_of([(:iodine, ["s 1:1"])])
  set[:iodine].potential = potential_of(core, parts)
  set
}

test "a potential that one set lacks is a difference, even if it's all zeros" {
  bare = set_of([(:iodine, ["s 1:1"])])
  expect report(iodine(0, ["2:1:0"]), bare) == ["I: potential only in a"]
  expect report(bare, iodine(0, ["2:1:0"])) == ["I: potential only in b"]
  expect report(iodine(0, ["2:1:0"]), BasisSet()) == ["I: only in a"]
}

test "order, spelling and zero coefficients make no difference to a part" {
  first = iodine(28, ["2:1:0", "2:0.5:-1.5 1:3:4 2:0.5:-1.5"])
  second = iodine(28, ["0:7:0 1:2:-0.0", "01:3.0:4 2:.50:-0.15D+01 2:9:0 2:0.5:-1.5"])
  expect report(first, second) == []
}

test "a part differs by any number in a term, and by how often it has one" {
  changed = each("1:3:4", "2:3.00000000000000000001:4", "2:3:-4", "2:4:3", "2:3:4 2:3:4", "2:3:0")
  expect report(iodine(28, ["2:3:4"]), iodine(28, [changed])) == ["I: potentials differ in local"]
  expect report(iodine(28, ["2:3:2 2:3:2"]), iodine(28, ["2:3:4"])).size == 1
}

test "just what differs is listed, of the parts that both potentials have" {
  (core, parts, listed): (Size, List<Str>, Str) = each(
    (46, ["2:1:1", "2:2:2", "2:3:3"], "core"),
    (28, ["2:1:1", "2:2:2"], "lmax"),
    (28, ["2:1:1", "2:2:2", "2:3:3", "2:4:0"], "lmax"),
    (28, ["2:1:1", "2:2:2", "2:3:9"], "p"),
    (28, ["2:2:2", "2:1:1", "2:3:3"], "local, s"),
    (46, ["2:1:9", "2:2:9", "2:3:9", "2:4:9"], "core, lmax, local, s, p"),
  )
  expect report(iodine(28, ["2:1:1", "2:2:2", "2:3:3"]), iodine(core, parts))
    == ["I: potentials differ in {listed}"]
}
