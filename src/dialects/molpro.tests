import ../dialect { Style }
import ../samples { contents, functions, refusal_from, small_set }

fn refusal(body: Str) -> Text { refusal_from(() => read("basis=\{\n{body}")) }

test "reads ranges, continued cards and exponents that are in no range" {
  text = """
    ! A comment; with } in it
    basis = \{
    s, H , 1.301E+01, 1.962,
      0.4446, 0.122
    c, 1.3, 0.02, 0.14,
      0.48
    C,2.3,0,-1;P,h,0.727;k,He,2 1}
    """
  expect contents(read(text)) == [
    (
      "H",
      functions(["s 13.01:0.02 1.962:0.14 0.4446:0.48", "s 0.4446:-1", "s 0.122:1", "p 0.727:1"]),
    ),
    ("He", functions(["k 2:1", "k 1:1"])),
  ]
}

test "the range 1.10 isn't the range 1.1" {
  text = "basis=\{s,H,10,9,8,7,6,5,4,3,2,1;c,1.10{",1".repeat(10)}}"
  expect read(text)[:hydrogen].functions.map(function => function.primitives.size) == [10]
}

test "a range that doesn't match its weights or the exponents is refused" {
  expect refusal("s,H,2,1\nc,1.2,1\n}") == "3: the range 1.2 needs 2 weights, but has 1"
  expect refusal("s,H,2,1\nc,1.1,1,1\n}") == "3: the range 1.1 needs 1 weight, but has 2"
  expect refusal("s,H,2,1\nc,2.3,1,1\n}")
    == "3: the range 2.3 goes past the last exponent, which is number 2"
  expect refusal("s,H,2,1\nc,{each("", "1", "0.1,1,1", "2.1", "1.x")}\n}")
    .starts_with("3: expected a range")
}

test "a bad card is refused" {
  expect refusal("s,H,2\n") == "2: the file ends without }"
  expect refusal("s,H,2\nc,1.1,0\n}") == "3: a function's weights are all zero"
  expect refusal("s,H,2,1\nc,1.2,1, ,1\n}") == "3: there's no value between two commas"
  expect refusal("s,H,vdz\n}") == "2: \"vdz\" isn't a number"
  expect refusal("default=vdz\n}").starts_with("2: expected exponents")
  expect refusal("ECP,I,28,3\n}").starts_with("2: effective core potentials")
}

test "an empty field is refused where a card goes on in the next line" {
  expect refusal("s,H,3,2,1\nc,1.2,0.5,\n,0.25\n}") == "4: there's no value between two commas"
}

test "however a list is spaced or continued, one comma is accepted and two are refused" {
  gap = List.filled_by(each(0..=4), _ => each(",", " ", "=", ";", "\n", "! a,\n")).join("")
  text = each("basis=\{s,H,3 GAP2;c,1.2,0.5,0.25}", "basis=\{s,H,3,2;c,1.2,0.5 GAP0.25}")
    .replace("GAP", gap)
  if gap.replace("! a,", "").count(",") > 1 {
    expect refusal_from(() => read(text)).ends_with("there's no value between two commas")
  } else {
    expect contents(read(text)) == [("H", functions(["s 3:0.5 2:0.25"]))]
  }
}

test "writes a range for every function" {
  expect dialect.write(small_set(), Style { dialect: :molpro, layout: :general }) == """
    basis=\{
    s, H, 13.01, 0.122
    c, 1.2, 0.02, 0.5
    c, 2.2, 1.0
    s, C, 7.87, 0.5
    c, 1.2, -0.119, 1.1
    p, C, 7.87, 0.5
    c, 1.2, 0.07, 0.74
    d, C, 0.8
    c, 1.1, 1.0
    }

    """
}
