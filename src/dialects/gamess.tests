import ../dialect { Style }
import ../samples { contents, functions, potential_of, potentials_in, refusal_from, small_set }

fn refusal(body: Str) -> Text { refusal_from(() => read("$DATA\n{body}")) }

test "reads numbered rows, and L as s with p" {
  text = """
    ! A comment
     $data

    HYDROGEN
    S   2
    1         0.1873113696E+02       0.25
    2         2.825                  0.75
    Aluminum
    L   1
    1         0.17   1.0   -1.0
     $end
    """
  expect contents(read(text)) == [
    ("H", functions(["s 18.73113696:0.25 2.825:0.75"])),
    ("Al", functions(["s 0.17:1", "p 0.17:-1"])),
  ]
}

test "a wrong count or row number is refused" {
  expect refusal("NEON\nS 2\n1 1 1\n$END") == "3: the block's count is 2, but it has 1 row"
  expect refusal("NEON\nS 1\n1 2 1\n2 1 1\n$END") == "3: the block's count is 1, but it has 2 rows"
  expect refusal("NEON\nS 2\n1 2 1\n3 1 1\n$END")
    == "5: expected row number 2 and its values, but found \"3 1 1\""
  expect refusal("NEON\nS 1\n1\n$END") == "4: expected row number 1 and its values, but found \"1\""
}

test "a bad section is refused" {
  expect refusal("NEON\nS 1\n1 1 1\n") == "4: the file ends without $END"
  expect refusal("NEON\nS 1 1.00\n1 1 1\n$END")
    == "3: expected a block, as in \"S 3\", but found \"S 1 1.00\""
  expect refusal("NEON\n$END") == "2: Ne has no functions"
  expect refusal("KRYPTONITE\n$END")
    == "2: expected an element's name, as in HYDROGEN, but found \"KRYPTONITE\""
  expect refusal("NEON\nS 1\n1 1 1\n".repeat(2)) == "5: Ne is defined twice"
  expect refusal("NEON\nS 1\n1 1 1\n$END\n$ECP") == "6: the file ends without $END"
}

test "writes a combined block as L" {
  expect dialect.write(small_set(), Style { dialect: :gamess, layout: :sp }) == """
    $DATA

    HYDROGEN
    S   2
    1     13.01      0.02
    2      0.122     0.5
    S   1
    1      0.122     1.0

    CARBON
    L   2
    1      7.87    -0.119     0.07
    2      0.5      1.1       0.74
    D   1
    1      0.8     1.0

    $END

    """
}

// The $ECP line is line 6.
fn with_potentials(body: Str) -> Text { "$DATA\nSODIUM\nS 1\n1 1 1\n$END\n $ecp\n{body}" }

test "reads a potential's parts by their position, whatever their titles say" {
  title = each("----- p-ul potential -----", "", "part 1", "-----", "2 terms")
  body = """
    Na-my-own gen    10    2
    2 {title}
      -10.0  1  175.55
        0.0  2  35.05
    1 {title}
        3    2  4
    1 {title}
        5.0  0  1257.26
    $END
    """
  expect potentials_in(read(with_potentials(body)))
    == [("Na", potential_of(10, ["1:175.55:-10 2:35.05:0", "2:4:3", "0:1257.26:5"]))]
}

test "an empty $ECP group means no potentials" {
  expect potentials_in(read(with_potentials("$END"))) == []
}

test "a bad $ECP group is refused" {
  sodium = "NA-ECP GEN 10 1\n1 - p -\n1 2 3\n1 - s -\n4 2 5\n"
  (body, message) = each(
    (sodium.replace("1 - p", "2 - p"), "8: the part's count is 2, but it has 1 term"),
    (sodium.replace("1 2 3", "1 2 3\n1 2 3"), "8: the part's count is 1, but it has 2 terms"),
    (sodium.replace("1 - s -\n4 2 5", "0 - s -"), "10: the part has no terms"),
    (sodium.replace("4 2 5", "4 2 5x"), "11: \"5x\" isn't a number"),
    (sodium.replace("10 1", "10 2"), "12: expected a count of terms, but found \"$END\""),
    (sodium.replace("10 1", "10 0"), "10: expected a potential's name"),
    (sodium.replace("10 1", "10 7"), "7: lmax can be 0 to 6, but not \"7\""),
    (sodium.replace("10 1", "12 1"), "7: Na can have 0 to 11 core electrons, but not \"12\""),
    (sodium.replace("NA-ECP", "NA"), "7: expected a potential's name"),
    (sodium.replace("NA-ECP", "N-A"), "7: N can have 0 to 7 core electrons, but not \"10\""),
    (sodium.replace("NA-ECP", "CL-ECP"), "7: Cl has a potential but no functions"),
    (sodium.repeat(2), "12: Na has two potentials"),
    ("NA-ECP SBKJC\n", "7: expected a potential in full"),
  )
  expect refusal_from(() => read(with_potentials("{body}$END"))).starts_with(message)
}
