import ../dialect { Style }
import ../samples { contents, functions, refusal_from, small_set }

fn refusal(body: Str) -> Text { refusal_from(() => read("$basis\n*\nh name\n*\n{body}")) }

test "tells a block's header from a row, though both begin with a number" {
  text = """
    $basis
    *
    h def2-SVP
    # h  (2s1p) / [1s1p]     \{2/1}
    *
       2  s
         13.0107010             0.19682158D-01
         2                      1
       1  p
          0.8000000              1.0000000
    *
    he def2-SVP
    *
       1  k
          1 1
    *
    $end
    """
  expect contents(read(text))
    == [("H", functions(["s 13.010701:0.019682158 2:1", "p 0.8:1"])), ("He", functions(["k 1:1"]))]
}

test "a wrong count is refused" {
  expect refusal("2 s\n2 1\n1 p\n1 1\n*\n$end") == "5: the block's count is 2, but it has 1 row"
  expect refusal("1 s\n2 1\n1 1\n*\n$end") == "5: the block's count is 1, but it has 2 rows"
}

test "a bad section is refused" {
  expect refusal("1 s\n1 1\n") == "6: the file ends without *"
  expect refusal("1 s\n1 1\n*\n") == "7: the file ends without $end"
  expect refusal("1 s\n1 1\n*\nh other\n*\n1 s\n1 1\n*\n$end") == "8: H is defined twice"
  expect refusal("1 s\n1 1\n*\nhe name\n1 s\n1 1\n*\n$end") == "9: expected *, but found \"1 s\""
  expect refusal("1 s\n1 1\n*\n$ecp\n").starts_with("8: effective core potentials")
}

test "writes a block for each function, under the set's name" {
  style = Style { dialect: :turbomole, layout: :separate, name: "6-31G*" }
  expect dialect.write(small_set(), style) == """
    $basis
    *
    h 6-31G*
    *
       2  s
        13.01      0.02
         0.122     0.5
       1  s
         0.122     1.0
    *
    c 6-31G*
    *
       2  s
         7.87    -0.119
         0.5      1.1
       2  p
         7.87     0.07
         0.5      0.74
       1  d
         0.8     1.0
    *
    $end

    """
}
