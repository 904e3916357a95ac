import ../dialect { Style }
import ../samples { contents, functions, potential_of, potentials_in, refusal_from, small_set }

fn refusal(body: Str) -> Text { refusal_from(() => read("basis=\{\n{body}")) }

test "reads ranges, continued cards and exponents that are in no range" {
  text = """
    ! A comment; with } in it
    basis = \{
    s, H , 1.301E+01, 1.962,
      0.4446, 0.122
    c, 1.3, 0.02, 0.14,
      0.48
    C,2.3,0,-1;P,h,0.727;k,He,2 1}
    """
  expect contents(read(text)) == [
    (
      "H",
      functions(["s 13.01:0.02 1.962:0.14 0.4446:0.48", "s 0.4446:-1", "s 0.122:1", "p 0.727:1"]),
    ),
    ("He", functions(["k 2:1", "k 1:1"])),
  ]
}

test "the range 1.10 isn't the range 1.1" {
  text = "basis=\{s,H,10,9,8,7,6,5,4,3,2,1;c,1.10{",1".repeat(10)}}"
  expect read(text)[:hydrogen].functions.map(function => function.primitives.size) == [10]
}

test "a range that doesn't match its weights or the exponents is refused" {
  expect refusal("s,H,2,1\nc,1.2,1\n}") == "3: the range 1.2 needs 2 weights, but has 1"
  expect refusal("s,H,2,1\nc,1.1,1,1\n}") == "3: the range 1.1 needs 1 weight, but has 2"
  expect refusal("s,H,2,1\nc,2.3,1,1\n}")
    == "3: the range 2.3 goes past the last exponent, which is number 2"
  expect refusal("s,H,2,1\nc,{each("", "1", "0.1,1,1", "2.1", "1.x")}\n}")
    .starts_with("3: expected a range")
}

test "a bad card is refused" {
  expect refusal("s,H,2\n") == "2: the file ends without }"
  expect refusal("s,H,2\nc,1.1,0\n}") == "3: a function's weights are all zero"
  expect refusal("s,H,2,1\nc,1.2,1, ,1\n}") == "3: there's no value between two commas"
  expect refusal("s,H,vdz\n}") == "2: \"vdz\" isn't a number"
  expect refusal("default=vdz\n}").starts_with("2: expected exponents")
  expect refusal("ECP,I,28,3\n}") == "3: expected a count of terms, but found \"}\""
}

test "an empty field is refused where a card goes on in the next line" {
  expect refusal("s,H,3,2,1\nc,1.2,0.5,\n,0.25\n}") == "4: there's no value between two commas"
}

test "however a list is spaced or continued, one comma is accepted and two are refused" {
  gap = List.filled_by(each(0..=4), _ => each(",", " ", "=", ";", "\n", "! a,\n")).join("")
  text = each("basis=\{s,H,3 GAP2;c,1.2,0.5,0.25}", "basis=\{s,H,3,2;c,1.2,0.5 GAP0.25}")
    .replace("GAP", gap)
  if gap.replace("! a,", "").count(",") > 1 {
    expect refusal_from(() => read(text)).ends_with("there's no value between two commas")
  } else {
    expect contents(read(text)) == [("H", functions(["s 3:0.5 2:0.25"]))]
  }
}

test "writes a range for every function" {
  expect dialect.write(small_set(), Style { dialect: :molpro, layout: :general }) == """
    basis=\{
    s, H, 13.01, 0.122
    c, 1.2, 0.02, 0.5
    c, 2.2, 1.0
    s, C, 7.87, 0.5
    c, 1.2, -0.119, 1.1
    p, C, 7.87, 0.5
    c, 1.2, 0.07, 0.74
    d, C, 0.8
    c, 1.1, 1.0
    }

    """
}

test "reads a potential anywhere inside the braces, or after them" {
  card = each("ECP, i, 28, 1 ;", "ecp,I,28,1,0\n")
  potential = "{card}1; ! ul\n2,1.0,0.0\n2; 2,0.5,-1.5; 0,1.378,10.839;"
  text = each("basis=\{ECP s,I,1;s,H,2}", "basis=\{s,I,1;ECP s,H,2}", "basis=\{s,I,1;s,H,2}\nECP")
  set = read(text.replace("ECP", potential))
  expect potentials_in(set) == [("I", potential_of(28, ["2:1:0", "2:0.5:-1.5 0:1.378:10.839"]))]
  expect contents(set) == [("I", functions(["s 1:1"])), ("H", functions(["s 2:1"]))]
}

test "with no brace after it, the last term has to end with a semicolon or a line ending" {
  expect read("basis=\{s,I,1;ecp,I,28,0;1;2,1,3}").size == 1
  text = "basis=\{s,I,1}\necp,I,28,0;1;2,1,3"
  expect read(text + each(";", " ; ", "; ! a", "\n", "\r", " ! a\n", "\n! a")).size == 1
  expect refusal_from(() => read(text + each("", " ", ",", " ! a;")))
    == "2: the last term has no semicolon or line ending, so the potential may be cut short"
}

test "a bad potential is refused" {
  sodium = "ECP,Na,10,1\n1\n2,1,3\n1\n2,4,5\n"
  (body, message) = each(
    (sodium.replace("1\n2,1,3", "2\n2,1,3"), "4: the part's count is 2, but it has 1 term"),
    (sodium + "2,6,7\n", "6: the part's count is 1, but it has 2 terms"),
    (sodium.replace("2,1,3", "2,,1,3"), "5: there's no value between two commas"),
    (sodium.replace("10,1", "10,2") + sodium, "8: expected a count of terms"),
    (sodium.replace("10,1", "10,0"), "6: lmax is 0, so this part is extra"),
    (sodium.replace("10,1", "10,7"), "3: lmax can be 0 to 6, but not \"7\""),
    (sodium.replace("10,1", "12,1"), "3: Na can have 0 to 11 core electrons, but not \"12\""),
    (sodium.replace("10,1", "10,1,1"), "3: spin-orbit parts aren't supported"),
    (sodium.replace("Na", "Cl"), "3: Cl has a potential but no functions"),
    (sodium.repeat(2), "8: Na has two potentials"),
    ("ecp,Na,ECP10SDF\n", "3: expected a potential in full"),
  )
  expect refusal(each("s,Na,1\n{body}}", "s,Na,1}\n{body}")).starts_with(message)
  expect refusal("s,Na,1\n{sodium}}\n{sodium}") == "9: Na has two potentials"
}
