import ../dialect { Style }
import ../samples { contents, functions, refusal_from, small_set }

fn refusal(body: Str) -> Text { refusal_from(() => read("$DATA\n{body}")) }

test "reads numbered rows, and L as s with p" {
  text = """
    ! A comment
     $data

    HYDROGEN
    S   2
    1         0.1873113696E+02       0.25
    2         2.825                  0.75
    Aluminum
    L   1
    1         0.17   1.0   -1.0
     $end
    """
  expect contents(read(text)) == [
    ("H", functions(["s 18.73113696:0.25 2.825:0.75"])),
    ("Al", functions(["s 0.17:1", "p 0.17:-1"])),
  ]
}

test "a wrong count or row number is refused" {
  expect refusal("NEON\nS 2\n1 1 1\n$END") == "3: the block's count is 2, but it has 1 row"
  expect refusal("NEON\nS 1\n1 2 1\n2 1 1\n$END") == "3: the block's count is 1, but it has 2 rows"
  expect refusal("NEON\nS 2\n1 2 1\n3 1 1\n$END")
    == "5: expected row number 2 and its values, but found \"3 1 1\""
  expect refusal("NEON\nS 1\n1\n$END") == "4: expected row number 1 and its values, but found \"1\""
}

test "a bad section is refused" {
  expect refusal("NEON\nS 1\n1 1 1\n") == "4: the file ends without $END"
  expect refusal("NEON\nS 1 1.00\n1 1 1\n$END")
    == "3: expected a block, as in \"S 3\", but found \"S 1 1.00\""
  expect refusal("NEON\n$END") == "2: Ne has no functions"
  expect refusal("KRYPTONITE\n$END")
    == "2: expected an element's name, as in HYDROGEN, but found \"KRYPTONITE\""
  expect refusal("NEON\nS 1\n1 1 1\n".repeat(2)) == "5: Ne is defined twice"
  expect refusal("NEON\nS 1\n1 1 1\n$END\n$ECP").starts_with("6: effective core potentials")
}

test "writes a combined block as L" {
  expect dialect.write(small_set(), Style { dialect: :gamess, layout: :sp }) == """
    $DATA

    HYDROGEN
    S   2
    1     13.01      0.02
    2      0.122     0.5
    S   1
    1      0.122     1.0

    CARBON
    L   2
    1      7.87    -0.119     0.07
    2      0.5      1.1       0.74
    D   1
    1      0.8     1.0

    $END

    """
}
