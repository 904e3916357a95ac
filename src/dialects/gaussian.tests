import ../dialect { Style }
import ../samples { contents, functions, potential_of, potentials_in, refusal_from, small_set }

fn refusal(text: Str) -> Text { refusal_from(() => read(text)) }

test "reads comments, Fortran numbers and combined blocks" {
  text = """
    ! A comment
    ****
    -H     0
    S    2   1.00
          0.1873113696D+02       0.3349460434D-01  ! Another
          2.825                  0.25

    ****
    c 0
    sp 2 1.0
      7.8 -0.1 0.07
      1.9  0.0 0.3
    J 1 1.00
      0.8 1
    ****
    """
  expect contents(read(text)) == [
    ("H", functions(["s 18.73113696:0.03349460434 2.825:0.25"])),
    ("C", functions(["s 7.8:-0.1", "p 7.8:0.07 1.9:0.3", "k 0.8:1"])),
  ]
}

test "several elements can share a section" {
  shared = functions(["s 2:0.1", "p 2:0.2", "d 2:0.3"])
  expect contents(read("N O 0\r\nSPD 1 1.00\r\n2 .1 .2 .3\r\n****\r\n"))
    == [("N", shared), ("O", shared)]
}

test "a wrong count is refused" {
  expect refusal("H 0\nS 2 1.00\n1 1\n****") == "2: the block's count is 2, but it has 1 row"
  expect refusal("H 0\nS 1 1.00\n2 1\n1 1\n****") == "2: the block's count is 1, but it has 2 rows"
  expect refusal("H 0\nS 2 1.00\n2 1\nS 1 1.00\n1 1\n****")
    == "2: the block's count is 2, but it has 1 row"
  expect refusal("H 0\nS -1 1.00\n1 1\n****") == "2: \"-1\" isn't a count of rows"
  expect refusal("H 0\nS 0 1.00\n****") == "2: the block has no rows"
}

test "a bad row is refused" {
  expect refusal("H 0\nSP 1 1.00\n1 1\n****")
    == "3: expected an exponent and 2 weights, but found \"1 1\""
  expect refusal("H 0\nS 1 1.00\n1 1 1\n****")
    == "3: expected an exponent and 1 weight, but found \"1 1 1\""
  expect refusal("H 0\nS 1 1.00\n1 0.5x\n****") == "3: \"0.5x\" isn't a number"
  expect refusal("H 0\nS 1 1.00\n0.0 1\n****") == "3: the exponent 0.0 isn't positive"
  expect refusal("H 0\nS 1 1.00\n-2 1\n****") == "3: the exponent -2 isn't positive"
  expect refusal("H 0\nSP 1 1.00\n1 1 0\n****") == "2: a function's weights are all zero"
}

test "a bad section is refused" {
  expect refusal("H 0\nS 1 1.00\n1 1\n") == "3: the file ends without ****"
  expect refusal("H 0\n****") == "1: H has no functions"
  expect refusal("Xx 0\n****") == "1: \"Xx\" isn't an element"
  expect refusal("H 0\nS 1 1.00\n1 1\n****\n".repeat(2)) == "5: H is defined twice"
  expect refusal("H 0\nK 1 1.00\n1 1\n****") == "2: \"K\" isn't one of the orbital types SPDFGHIJ"
  expect refusal("RB 0\nRB-ECP 3 28\n") == "2: the file ends without a part of the potential"
}

test "a scale factor multiplies the exponents by its square, exactly" {
  // This is STO-3G for hydrogen, where 1.24 squared is 1.5376.
  text = "H 0\nS 2 1.24 0.000\n2.227660584 0.154\n0.1098175104 0.444\n****"
  expect contents(read(text))
    == [("H", functions(["s 3.4252509139584:0.154 0.16885540399104:0.444"]))]
}

test "a bad scale factor is refused" {
  expect refusal("H 0\nS 1 0.0\n1 1\n****") == "2: the scale factor 0.0 isn't positive"
  expect refusal("H 0\nS 1 1e2000000000\n1 1\n****") == "2: a scaled exponent is out of range"
  expect refusal("H 0\nS 1 1.0 2\n1 1\n****")
    == "2: expected nothing after the scale factor, but found \"S 1 1.0 2\""
}

test "writes combined blocks, with the decimal points lined up" {
  expect dialect.write(small_set(), Style { dialect: :gaussian, layout: :sp }) == """
    H     0
    S    2   1.00
        13.01      0.02
         0.122     0.5
    S    1   1.00
         0.122     1.0
    ****
    C     0
    SP   2   1.00
         7.87    -0.119     0.07
         0.5      1.1       0.74
    D    1   1.00
         0.8     1.0
    ****

    """
}

// The potentials begin on line 5.
fn with_potentials(body: Str) -> Text { "Na S 0\nS 1 1\n1 1\n****\n{body}" }

test "reads a potential's parts by their position, whatever its name and their titles say" {
  name = each("NA-ECP", "ECP10MWB", "LANL2DZ", "S", "SP")
  title = each("p-d potential", "--- ul ---", "3 terms", "1", "S 0", "****", "", "! A comment")
  body = """

    S     0
    {name}     2     10
    {title}
      2
    1    175.55    -10.0
    2     35.05      0.0
    {title}
      1
    2  0.4D+01  3
    {title}
      1
    0  1257.26  5

    """
  set = read(with_potentials(body))
  expect potentials_in(set)
    == [("S", potential_of(10, ["1:175.55:-10 2:35.05:0", "2:4:3", "0:1257.26:5"]))]
  expect contents(set) == contents(read(with_potentials("")))
}

test "several elements can share a potential" {
  shared = potential_of(10, ["2:1:3"])
  expect potentials_in(read(with_potentials("-S -Na 0\nECP 0 10\ns\n1\n2 1 3\n")))
    == [("Na", shared), ("S", shared)]
}

test "the last term has to end with a line ending" {
  text = with_potentials("Na 0\nECP 0 10\ns\n1\n2 1 3")
  expect read(text + each("\n", "\r", "\r\n", " ! a\n", "\n  ", "\n! a")).size == 2
  expect refusal(text + each("", " ", " ! a"))
    == "9: the last term has no line ending, so the potential may be cut short"
}

test "a bad potential is refused" {
  sodium = "Na 0\nNa-ECP 1 10\np\n1\n2 1 3\ns-p\n1\n2 4 5\n"
  (body, message) = each(
    (sodium.replace("p\n1\n2 1", "p\n2\n2 1"), "8: the part's count is 2, but it has 1 term"),
    (sodium.replace("s-p", "2 6 7\ns-p"), "8: the part's count is 1, but it has 2 terms"),
    (sodium.replace("s-p", "2 6 7\n"), "8: the part's count is 1, but it has 2 terms"),
    (sodium.replace("s-p\n", ""), "11: expected a count of terms, but found \"2 4 5\""),
    (sodium.replace("1 10", "2 10"), "12: the file ends without a part of the potential"),
    (sodium.replace("1 10", "2 10") + sodium, "14: expected a count of terms"),
    (sodium.replace("1 10", "0 10"), "10: expected an element"),
    (sodium.replace("1 10", "7 10"), "6: lmax can be 0 to 6, but not \"7\""),
    (sodium.replace("1 10", "1 12"), "6: Na can have 0 to 11 core electrons, but not \"12\""),
    (sodium.replace("Na 0", "Cl 0"), "5: Cl has a potential but no functions"),
    (sodium.repeat(2), "13: Na has two potentials"),
    (sodium + "H 0\nS 1 1.00\n1 1\n****\n", "14: expected a potential"),
    ("Na 0\nLANL2DZ\n", "6: expected a block"),
    (sodium + "S 0\nLANL2DZ\n", "14: expected a potential"),
  )
  expect refusal(with_potentials(body)).starts_with(message)
}
