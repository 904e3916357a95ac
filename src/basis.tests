import ./samples { functions }

fn repeats_in(texts: List<Str>) -> List<Orbital> {
  Entry { functions: functions(texts) }.repeated_orbitals()
}

test "order, spelling and zero weights don't hide a repeat" {
  expect repeats_in(["s 2:0.5 1:0.25", "s 3:1", "s 1.0:.25 9:0 2D0:.50"]) == [:s]
  expect repeats_in(["p 2:1 2:3", "p 2:3 2:1"]) == [:p]
}

test "a function that differs at all, even by a factor, isn't a repeat" {
  other = each("s 2:2", "s 2:-1", "s 2:1.00000000000000000001", "p 2:1", "s 2:1 1:1", "s 2:1 2:1")
  expect repeats_in(["s 2:1", other]) == []
}

test "each orbital type is listed once, from s upward" {
  expect repeats_in(["k 1:1", "s 1:1", "p 1:1", "k 1:1", "s 2:1", "s 1:1", "s 2:1", "k 1:1"])
    == [:s, :k]
}
