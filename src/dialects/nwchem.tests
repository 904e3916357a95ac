import ../basis { Harmonics }
import ../dialect { Style }
import ../samples { contents, functions, potential_of, potentials_in, refusal_from, small_set }

fn refusal(text: Str) -> Text { refusal_from(() => read(text)) }

test "reads each column as a function, and an element's blocks wherever they are" {
  text = """
    # A comment
    BASIS "ao basis" PRINT
    #BASIS SET: (2s,1p) -> [2s,1p]
    H    S
          1.301000E+01           1.968500E-02           0.000000E+00
          1.220000E-01           5.012400E-01           1.000000E+00
    c sp
      0.17  1.0  -1.0
    H    K
      0.727  1
    end
    """
  expect contents(read(text)) == [
    ("H", functions(["s 13.01:0.019685 0.122:0.50124", "s 0.122:1", "k 0.727:1"])),
    ("C", functions(["s 0.17:1", "p 0.17:-1"])),
  ]
}

test "the opening line may have a name and options" {
  opening =
    each("basis", "basis mine", "basis noprint", "BASIS \"cd basis\"", "basis mine nosegment")
  expect read("{opening}\nH S\n1 1\nend").size == 1
}

test "spherical or cartesian counts before the set's name too" {
  expect read("BASIS CARTESIAN \"ao basis\" PRINT\nO D\n1 1\nend")[:oxygen].harmonics == :cartesian
}

test "an opening line that may hide an option is refused" {
  (opening, message) = each(
    ("basis rel \"ao basis\"", "the option \"rel\" isn't supported"),
    ("basis cartesian;", "the option \"cartesian;\" isn't supported"),
    ("basis \"#2\" cartesian", "the set's name needs one pair of quotes, with no # inside"),
    ("basis spherical cartesian", "the set can't be both spherical and cartesian"),
  )
  expect refusal("{opening}\nO D\n1 1\nend") == "1: {message}"
}

table OpeningPart | words: Str {
  spherical       | "SPHERICAL"
  cartesian       | "cartesian"
  print           | "Print"
  rel             | "rel"
  quoted_name     | "\"not rel or cartesian\""
}

test "every option on the opening line counts, in any order" {
  parts = List.filled_by(each(0..=4), _ => each(OpeningPart.all))
  text = "basis {parts.map(part => part.words).join(" ")}\nO D\n1 1\nend"
  said = Harmonics.all.filter(kind => parts.any(part => part.name == kind.name))
  if parts.has(:rel) or said.size > 1 or parts.count(part => part is :quoted_name) > 1 {
    expect refusal(text).starts_with("1: ")
  } else {
    expect read(text)[:oxygen].harmonics == said.first()
  }
}

test "rows of different lengths are refused" {
  expect refusal("basis\nH S\n2 1 0\n1 1\nend")
    == "4: expected an exponent and 2 weights, but found \"1 1\""
  expect refusal("basis\nH S\n2\nend") == "3: expected an exponent and 1 weight, but found \"2\""
  expect refusal("basis\nH SP\n2 1 1 1\nend")
    == "3: expected an exponent and 2 weights, but found \"2 1 1 1\""
}

test "what can't be converted in full is refused" {
  expect refusal("basis\nH S\n1 1\n") == "3: the file ends without END"
  expect refusal("basis\nH S\nend") == "2: the block has no rows"
  expect refusal("basis rel\nend") == "1: the option \"rel\" isn't supported"
  expect refusal("basis\nH library sto-3g\nend")
    == "2: expected a block, as in \"H S\", or END, but found \"H library sto-3g\""
  expect refusal("basis\nH S\n1 1\nend\nbasis\n")
    == "5: expected nothing after END, but found \"basis\""
  expect refusal("ECP\nI nelec 28\nend\n") == "1: potentials have to follow the functions"
  expect refusal("cartesian\nbasis\nH S\n1 1\nend") == "1: expected BASIS, but found \"cartesian\""
  expect refusal("basis\nI S\n1 1\nend\nECP\n") == "5: the file ends without END"
}

test "writes shared exponents once" {
  expect dialect.write(small_set(), Style { dialect: :nwchem, layout: :general }) == """
    BASIS "ao basis" PRINT
    H    S
        13.01      0.02     0.0
         0.122     0.5      1.0
    C    S
         7.87    -0.119
         0.5      1.1
    C    P
         7.87     0.07
         0.5      0.74
    C    D
         0.8     1.0
    END

    """
}

// The ECP line is line 7.
fn with_potentials(body: Str) -> Text { "basis\nNa S\n1 1\nK S\n1 1\nend\nECP{body}" }

test "reads a potential's items in any order, and its terms as they are" {
  opening = each("", " print", " \"ecp basis\" NOPRINT", " mine")
  items = """
    Na P
    2  0.66  2.3110
    k UL
    1  0.5  -1.25
    Na NELEC 11
    Na ul
    2  1.0  0.0
    na s
    0  1.3D+01  10.8
    2  40  -3
    2  40  -3
    K nelec 0
    END
    """
  expect potentials_in(read(with_potentials("{opening}\n{items}"))) == [
    ("Na", potential_of(11, ["2:1:0", "0:13:10.8 2:40:-3 2:40:-3", "2:0.66:2.311"])),
    ("K", potential_of(0, ["1:0.5:-1.25"])),
  ]
}

test "an empty ECP section means no potentials" {
  expect potentials_in(read(with_potentials("\nEND"))) == []
}

test "a bad term is refused" {
  (term, message) = each(
    ("-1 1 1", "\"-1\" isn't a whole power of r, 0 or more"),
    ("1.5 1 1", "\"1.5\" isn't a whole power of r, 0 or more"),
    ("2 0.0 1", "the exponent 0.0 isn't positive"),
    ("2 1 1x", "\"1x\" isn't a number"),
    ("2 1", "expected a power, an exponent and a coefficient, but found \"2 1\""),
    ("2 1 1 1", "expected a power, an exponent and a coefficient, but found \"2 1 1 1\""),
  )
  expect refusal(with_potentials("\nNa nelec 10\nNa ul\n{term}\nEND")) == "10: {message}"
}

test "a missing, repeated or extra part is refused" {
  (labels, message) = each(
    ("", "8: the potential has no local part"),
    ("S", "8: the potential has no local part"),
    ("ul P", "8: the potential has no s part"),
    ("ul S ul", "13: the local part is given twice"),
    ("S ul S", "13: the s part is given twice"),
    ("ul SP", "11: \"SP\" isn't one of the orbital types SPDFGHIK"),
    ("ul S P D F G H I", "8: the potential has more than 6 parts besides ul"),
    ("ul S P D F G H", "it was accepted"),
  )
  parts = labels.words().map(label => "Na {label}\n2 1 1\n").join("")
  expect refusal(with_potentials("\nNa nelec 10\n{parts}END")) == message
}

test "a bad ECP section is refused" {
  sodium = "\nNa nelec 10\nNa ul\n2 1 1"
  (body, message) = each(
    ("\nNa ul\n2 1 1\nEND", "8: the potential has no nelec"),
    ("\nNa nelec 10\nNa ul\nEND", "9: the part has no terms"),
    ("\nNa nelec 12\nEND", "8: Na can have 0 to 11 core electrons, but not \"12\""),
    ("\nNa nelec -1\nEND", "8: Na can have 0 to 11 core electrons, but not \"-1\""),
    ("{sodium}{sodium}\nEND", "11: Na has two potentials"),
    ("{sodium.replace("Na", "Cl")}\nEND", "8: Cl has a potential but no functions"),
    ("{sodium}\nEND\nSO\nNa P\n2 1 1\nEND", "12: spin-orbit parts aren't supported"),
    ("{sodium}\n", "10: the file ends without END"),
    (" cartesian\nEND", "7: the option \"cartesian\" isn't supported"),
    ("\nNa library lanl2dz_ecp\nEND", "8: expected \"Na nelec 10\", a part"),
    ("\nEND\nECP{sodium}\nEND", "9: "),
  )
  expect refusal(with_potentials(body)).starts_with(message)
}
