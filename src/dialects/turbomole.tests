import ../dialect { Style }
import ../samples { contents, functions, potential_of, potentials_in, refusal_from, small_set }

fn refusal(body: Str) -> Text { refusal_from(() => read("$basis\n*\nh name\n*\n{body}")) }

test "tells a block's header from a row, though both begin with a number" {
  text = """
    $basis
    *
    h def2-SVP
    # h  (2s1p) / [1s1p]     \{2/1}
    *
       2  s
         13.0107010             0.19682158D-01
         2                      1
       1  p
          0.8000000              1.0000000
    *
    he def2-SVP
    *
       1  k
          1 1
    *
    $end
    """
  expect contents(read(text))
    == [("H", functions(["s 13.010701:0.019682158 2:1", "p 0.8:1"])), ("He", functions(["k 1:1"]))]
}

test "a wrong count is refused" {
  expect refusal("2 s\n2 1\n1 p\n1 1\n*\n$end") == "5: the block's count is 2, but it has 1 row"
  expect refusal("1 s\n2 1\n1 1\n*\n$end") == "5: the block's count is 1, but it has 2 rows"
}

test "a bad section is refused" {
  expect refusal("1 s\n1 1\n") == "6: the file ends without *"
  expect refusal("1 s\n1 1\n*\n") == "7: the file ends without $end"
  expect refusal("1 s\n1 1\n*\nh other\n*\n1 s\n1 1\n*\n$end") == "8: H is defined twice"
  expect refusal("1 s\n1 1\n*\nhe name\n1 s\n1 1\n*\n$end") == "9: expected *, but found \"1 s\""
  expect refusal("1 s\n1 1\n*\n$ecp\n") == "8: the file ends without $end"
}

test "writes a block for each function, under the set's name" {
  style = Style { dialect: :turbomole, layout: :separate, name: "6-31G*" }
  expect dialect.write(small_set(), style) == """
    $basis
    *
    h 6-31G*
    *
       2  s
        13.01      0.02
         0.122     0.5
       1  s
         0.122     1.0
    *
    c 6-31G*
    *
       2  s
         7.87    -0.119
         0.5      1.1
       2  p
         7.87     0.07
         0.5      0.74
       1  d
         0.8     1.0
    *
    $end

    """
}

// The $ecp line is line 8.
fn with_potentials(body: Str) -> Text { "$basis\n*\nna name\n*\n1 s\n1 1\n*\n$ecp\n{body}" }

test "reads a potential's parts in any order, with the coefficient first" {
  counts = each("ncore = 10   lmax = 2", "NCORE=10 LMAX=2", "ncore =10 lmax= 2")
  body = """
    *
    na def2-ecp
    *
      {counts}
    #   coefficient   r^n   exponent
    p-d
        5.0  0  1257.26
    D
      -10.0  1  175.55
        0.0  2  35.05
    s-d
        3    2  4
    *
    $end
    """
  expect potentials_in(read(with_potentials(body)))
    == [("Na", potential_of(10, ["1:175.55:-10 2:35.05:0", "2:4:3", "0:1257.26:5"]))]
}

test "an empty $ecp section means no potentials" {
  expect potentials_in(read(with_potentials(each("$end", "*\n$end")))) == []
}

test "a missing, repeated or extra part is refused" {
  (labels, message) = each(
    ("s-p", "12: the potential has no local part"),
    ("p", "12: the potential has no s part"),
    ("p s-p p", "17: the local part is given twice"),
    ("p s-p s-p", "17: the s part is given twice"),
    ("p s-p p-p", "17: lmax is 1, so the p part is extra"),
    ("d s-d", "13: expected a part of a potential whose local part is p, or *, but found \"d\""),
    ("p s-d", "15: expected a part of a potential whose local part is p, or *, but found \"s-d\""),
  )
  parts = labels.words().map(label => "{label}\n1 2 1\n").join("")
  expect refusal_from(() => read(with_potentials("*\nna a\n*\nncore=10 lmax=1\n{parts}*\n$end")))
    == message
}

test "a bad $ecp section is refused" {
  sodium = "na a\n*\nncore=10 lmax=0\ns\n1 2 1\n*\n"
  (body, message) = each(
    (sodium.replace("10", "12"), "12: Na can have 0 to 11 core electrons, but not \"12\""),
    (sodium.replace("lmax=0", "lmax=7"), "12: lmax can be 0 to 6, but not \"7\""),
    (sodium.replace("lmax=0", "lmax=0 lsomax=1"), "12: expected counts"),
    (sodium.replace("1 2 1\n", ""), "13: the part has no terms"),
    (sodium.replace("1 2 1", "1 2"), "14: expected a coefficient, a power and an exponent"),
    (sodium.replace("na a", "cl a"), "10: Cl has a potential but no functions"),
    (sodium.repeat(2), "16: Na has two potentials"),
  )
  expect refusal_from(() => read(with_potentials("*\n{body}$end"))).starts_with(message)
}
