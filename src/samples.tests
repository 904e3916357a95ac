// Helpers for the tests: short ways to write functions, and small functions to generate.
import big { Nat }
import ./basis { BasisSet, Entry, Function, Orbital, Primitive }
import ./dialects/reading { Refusal }
import ./elements { Element }
import ./number { Number }
import ./potential { Part, Potential, Term }

pub fn number(word: Str) -> Number { Number.parse(word) else panic("not a number") }

// Reads a function such as "s 3.0:0.25 1.5:0.75", where each term is exponent:weight.
pub fn function(text: Str) -> Function {
  words = text.words().list()
  orbital = Orbital.from_name(words[0]) else panic("not an orbital type")
  terms = words[1..].map(word => {
    (exponent, some(weight)) = word.cut(':') else panic("not a term")
    Primitive { exponent: number(exponent), weight: number(weight) }
  })

  Function(orbital, terms)
}

pub fn functions(texts: [Str]) -> List<Function> { texts.map(function) }

// Reads a part such as "2:3.0:0.25 0:1.5:-4", where each term is power:exponent:coefficient.
fn part_of(text: Str) -> Part {
  text.words().map(word => {
    [digits, exponent, coefficient] = word.split(':').list() else panic("not a term")
    power = Nat.parse_decimal(digits) else panic("not a power")
    Term { power, exponent: number(exponent), coefficient: number(coefficient) }
  })
}

// The local part comes first.
pub fn potential_of(core: Size, parts: [Str]) -> Potential {
  Potential { core, local: part_of(parts[0]), parts: parts[1..].map(part_of) }
}

// There are few exponents, so that functions often share them. Two are equal as floats.
pub table SampleExponent | word: Str {
  half                   | "0.5"
  near_half              | "0.50000000000000000001"
  tight                  | "1.2345D+12"
}

pub table SampleWeight | word: Str {
  one                  | "1"
  negative             | "-0.25"
  tiny                 | "3.000000000000000000007e-40"
}

pub data SampleFunction {
  orbital: Orbital,
  first: (SampleExponent, SampleWeight),
  rest: List<(SampleExponent, SampleWeight)>,
} where rest.size <= 3

pub fn SampleFunction.function(self) -> Function {
  terms = ([@first] + @rest).map(((exponent, weight)) => "{exponent.word}:{weight.word}")
  function("{@orbital.name} {terms.join(" ")}")
}

// A power may be too large for any integer type.
pub table SamplePower | word: Str {
  zero                | "0"
  two                 | "2"
  huge                | "123456789012345678901234567890"
}

// A term with no coefficient has a zero.
pub data SampleTerm { power: SamplePower, exponent: SampleExponent, coefficient: SampleWeight? }
pub data SamplePart { first: SampleTerm, rest: List<SampleTerm> } where rest.size <= 2

pub data SamplePotential { core: u8, local: SamplePart, parts: List<SamplePart> }
  where parts.size <= 6

fn SamplePart.text(self) -> Text {
  ([@first] + @rest)
    .map(term => "{term.power.word}:{term.exponent.word}:{term.coefficient?.word else "0"}")
    .join(" ")
}

pub fn SamplePotential.potential_for(self, element: Element) -> Potential {
  parts = ([@local] + @parts).map(part => part.text())
  potential_of(Int(@core) % (Int(element) + 2), parts.map(part => part[..]))
}

// Returns each element's symbol and functions, in order.
pub fn contents(set: BasisSet) -> List<(Text, List<Function>)> {
  set.map((element, entry) => ("{element.symbol}", entry.functions))
}

// Returns each potential with its element's symbol, in order.
pub fn potentials_in(set: BasisSet) -> List<(Text, Potential)> {
  set.filter_map((element, entry) => ("{element.symbol}", try entry.potential))
}

// Returns the line and the message with which a reader refuses a file.
pub fn refusal_from(read: fn() -> BasisSet fails Refusal) -> Text {
  _ = read() catch refusal { return "{refusal.line_number}: {refusal.message}" }
  "it was accepted"
}

pub fn set_of(entries: [(Element, List<Str>)]) -> BasisSet {
  Map.of(entries, ((element, texts)) => (element, Entry { functions: functions(texts) }))
}

// A small set with a combined pair, a shared exponent and a lone function.
pub fn small_set() -> BasisSet {
  set_of([
    (:hydrogen, ["s 13.01:0.02 0.122:0.5", "s 0.122:1"]),
    (:carbon, ["s 7.87:-0.119 0.5:1.1", "p 7.87:0.07 0.5:0.74", "d 0.8:1"]),
  ])
}

// The same with two potentials, one of which has a zero, a repeat and terms that aren't in order.
pub fn set_with_potentials() -> BasisSet {
  var set = small_set()
  set[:hydrogen].potential = potential_of(0, ["1:21.25:-0.125"])
  set[:carbon].potential =
    potential_of(2, ["2:1:0", "2:0.5:-1.5 0:13.75:10.25 2:0.5:-1.5", "1:3:4.75"])
  set
}
