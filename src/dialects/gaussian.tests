import ../dialect { Style }
import ../samples { contents, functions, refusal_from, small_set }

fn refusal(text: Str) -> Text { refusal_from(() => read(text)) }

test "reads comments, Fortran numbers and combined blocks" {
  text = """
    ! A comment
    ****
    -H     0
    S    2   1.00
          0.1873113696D+02       0.3349460434D-01  ! Another
          2.825                  0.25

    ****
    c 0
    sp 2 1.0
      7.8 -0.1 0.07
      1.9  0.0 0.3
    J 1 1.00
      0.8 1
    ****
    """
  expect contents(read(text)) == [
    ("H", functions(["s 18.73113696:0.03349460434 2.825:0.25"])),
    ("C", functions(["s 7.8:-0.1", "p 7.8:0.07 1.9:0.3", "k 0.8:1"])),
  ]
}

test "several elements can share a section" {
  shared = functions(["s 2:0.1", "p 2:0.2", "d 2:0.3"])
  expect contents(read("N O 0\r\nSPD 1 1.00\r\n2 .1 .2 .3\r\n****\r\n"))
    == [("N", shared), ("O", shared)]
}

test "a wrong count is refused" {
  expect refusal("H 0\nS 2 1.00\n1 1\n****") == "2: the block's count is 2, but it has 1 row"
  expect refusal("H 0\nS 1 1.00\n2 1\n1 1\n****") == "2: the block's count is 1, but it has 2 rows"
  expect refusal("H 0\nS 2 1.00\n2 1\nS 1 1.00\n1 1\n****")
    == "2: the block's count is 2, but it has 1 row"
  expect refusal("H 0\nS -1 1.00\n1 1\n****") == "2: \"-1\" isn't a count of rows"
  expect refusal("H 0\nS 0 1.00\n****") == "2: the block has no rows"
}

test "a bad row is refused" {
  expect refusal("H 0\nSP 1 1.00\n1 1\n****")
    == "3: expected an exponent and 2 weights, but found \"1 1\""
  expect refusal("H 0\nS 1 1.00\n1 1 1\n****")
    == "3: expected an exponent and 1 weight, but found \"1 1 1\""
  expect refusal("H 0\nS 1 1.00\n1 0.5x\n****") == "3: \"0.5x\" isn't a number"
  expect refusal("H 0\nS 1 1.00\n0.0 1\n****") == "3: the exponent 0.0 isn't positive"
  expect refusal("H 0\nS 1 1.00\n-2 1\n****") == "3: the exponent -2 isn't positive"
  expect refusal("H 0\nSP 1 1.00\n1 1 0\n****") == "2: a function's weights are all zero"
}

test "a bad section is refused" {
  expect refusal("H 0\nS 1 1.00\n1 1\n") == "3: the file ends without ****"
  expect refusal("H 0\n****") == "1: H has no functions"
  expect refusal("Xx 0\n****") == "1: \"Xx\" isn't an element"
  expect refusal("H 0\nS 1 1.00\n1 1\n****\n".repeat(2)) == "5: H is defined twice"
  expect refusal("H 0\nK 1 1.00\n1 1\n****") == "2: \"K\" isn't one of the orbital types SPDFGHIJ"
  expect refusal("RB 0\nRB-ECP 3 28\n").starts_with("2: effective core potentials")
}

test "a scale factor multiplies the exponents by its square, exactly" {
  // This is STO-3G for hydrogen, where 1.24 squared is 1.5376.
  text = "H 0\nS 2 1.24 0.000\n2.227660584 0.154\n0.1098175104 0.444\n****"
  expect contents(read(text))
    == [("H", functions(["s 3.4252509139584:0.154 0.16885540399104:0.444"]))]
}

test "a bad scale factor is refused" {
  expect refusal("H 0\nS 1 0.0\n1 1\n****") == "2: the scale factor 0.0 isn't positive"
  expect refusal("H 0\nS 1 1e2000000000\n1 1\n****") == "2: a scaled exponent is out of range"
  expect refusal("H 0\nS 1 1.0 2\n1 1\n****")
    == "2: expected nothing after the scale factor, but found \"S 1 1.0 2\""
}

test "writes combined blocks, with the decimal points lined up" {
  expect dialect.write(small_set(), Style { dialect: :gaussian, layout: :sp }) == """
    H     0
    S    2   1.00
        13.01      0.02
         0.122     0.5
    S    1   1.00
         0.122     1.0
    ****
    C     0
    SP   2   1.00
         7.87    -0.119     0.07
         0.5      1.1       0.74
    D    1   1.00
         0.8     1.0
    ****

    """
}
