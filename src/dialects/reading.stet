// What the dialects' readers have in common: lines of words, and the rows of a block.
import ../basis { BasisSet, Entry, Exponent, Function, Harmonics, Orbital }
import ../blocks { Block, Row }
import ../elements { Element }
import ../number { Number }
import ./meaning

// Lines are counted as an editor counts them.
pub type LineNumber = Int where it >= 1

// Why a file was refused, and the line to look at.
pub data Refusal { line_number: LineNumber, message: Text }

// A line that has at least one word, without its comment.
pub data Line { number: LineNumber, words: List<Str> } where words.size > 0

pub fn Line.refusal(self, message: Str) -> Refusal { Refusal { line_number: @number, message } }

pub fn Line.unexpected(self, wanted: Str) -> Refusal {
  // A file of the wrong kind may be one enormous line.
  whole = @words.join(" ")
  shown = if whole.char_count() > 80 { "{whole.first_chars(80)}..." } else { whole }
  @refusal("expected {wanted}, but found \"{shown}\"")
}

// Returns true if the line has just this word, in any case.
pub fn Line.is_only(self, word: Str) -> Bool { @words.size == 1 and @starts_with(word) }
pub fn Line.starts_with(self, word: Str) -> Bool { @words[0].equals_no_case_ascii(word) }

const starts_number = ascii_set("0123456789.+-")

// A row begins with a number. So does a Turbomole header, such as "3 s", but a letter follows that.
pub fn Line.is_row(self) -> Bool {
  is_header = @words.get(1) is some(second) and second.size == 1 and second[0].is_letter()
  @words[0].get(0) is some(first) and starts_number.has(first) and not is_header
}

// A line ends with LF, CR LF or a CR by itself, and one file may have all three.
pub fn split_lines(text: Str) -> List<Str> {
  text.lines().flat_map(line => line.split('\r').list())
}

// Returns what follows the last line ending, which is empty if the text ends with one.
pub fn unended_line(text: Str) -> Str {
  after_lf = text.cut_last('\n').1 else text
  after_lf.cut_last('\r').1 else after_lf
}

// The lines of a file, and how many of them have been read.
pub type Lines {
  pub readonly all: List<Line>,
  pub readonly position: Size = 0,
  last_number: LineNumber,
}
  claim @position <= @all.size

pub fn Lines.new(text: Str, comment: AsciiSet) -> Lines {
  raw_lines = split_lines(text)
  var all = List<Line>()
  for index, raw in raw_lines {
    words = raw.cut_in(comment).0.words().list()
    if words.size > 0 { all.push(Line { number: index + 1, words }) }
  }

  Lines.of(all, raw_lines.size)
}

// An editor shows even an empty file as having a first line.
pub fn Lines.of(take all: List<Line>, line_count: Size) -> Lines {
  Lines { all, last_number: max(line_count, 1) }
}

pub fn Lines.peek(self) -> Line? { @all.get(@position) }

// `wanted` says what is missing if the file has ended.
pub fn Lines.next(edit self, wanted: Str) -> Line {
  line = @peek()
    else fail Refusal { line_number: @last_number, message: "the file ends without {wanted}" }

  @position += 1
  line
}

// Reads the next line only if it has just this word.
pub fn Lines.skip(edit self, word: Str) -> Bool {
  is_there = @peek() is some(line) and line.is_only(word)
  if is_there { @position += 1 }
  is_there
}

// Reads the next line only if it says just "spherical" or "cartesian".
pub fn Lines.harmonics(edit self) -> Harmonics? {
  claim @all == old @all
  claim if old @position == 0 { @position == meaning.after_harmonics(@all) }

  for kind in Harmonics.all {
    if @skip(kind.name) { return kind }
  }

  none
}

pub fn Lines.require_word(edit self, word: Str) {
  line = @next(word)
  if not line.is_only(word) { fail line.unexpected(word) }
}

// Refuses anything that follows the set, since the output would silently lack it.
pub fn Lines.require_end(self, after: Str) {
  line = @peek() else return
  fail line.unexpected("nothing after {after}")
}

// Reads all of the rows that come next, however many their header declared.
pub fn Lines.rows(edit self) -> List<Line> {
  claim @all == old @all and result == @all[old @position..@position]
  claim @position == @all.size or not @all[@position].is_row()
  claim if old @position > 0 { result == meaning.rows_under(@all, old @position - 1) }

  var rows = List<Line>()
  while @peek() is some(line) and line.is_row() {
    rows.push(line)
    @position += 1
  }

  rows
}

// Reads the rows under a header that declares how many there are.
pub fn Lines.counted_rows(edit self, header: Line, count: Str) -> List<Line> {
  // It returns just as many rows as were declared, and leaves none behind.
  claim if succeeds { count.to_u64() is some(number) and result.size == number }
  claim if succeeds { result == @all[old @position..@position] }
  claim if succeeds and @position < @all.size { not @all[@position].is_row() }
  claim if succeeds and old @position > 0 {
    meaning.counted_rows_under(@all, old @position - 1, count) == some(result)
  }

  declared = count.to_u64() else fail header.refusal("\"{count}\" isn't a count of rows")
  rows = @rows()
  if rows.size != declared {
    fail header.refusal(
      "the block's count is {declared}, but it has {rows.size.with_noun("row", "rows")}"
    )
  }

  rows
}

pub fn Line.read_number(self, word: Str) -> Number {
  Number.parse(word) else fail @refusal("\"{word}\" isn't a number")
}

pub fn Line.read_exponent(self, word: Str) -> Exponent {
  claim if succeeds { Number.parse(word) == result }

  Exponent.of(@read_number(word)) else fail @refusal("the exponent {word} isn't positive")
}

pub fn Line.read_symbol(self, word: Str) -> Element {
  elements.with_symbol(word) else fail @refusal("\"{word}\" isn't an element")
}

pub fn Line.read_orbital(self, word: Str, letters: Str) -> Orbital {
  orbital_named(word, letters)
    else fail @refusal("\"{word}\" isn't one of the orbital types {letters}")
}

// `letters` has the dialect's letter for each orbital type, in order.
pub fn orbital_named(word: Str, letters: Str) -> Orbital? {
  for orbital in Orbital.all {
    if word.equals_no_case_ascii(letters[Int(orbital)..=Int(orbital)]) { return orbital }
  }

  none
}

// Reads rows that each have an exponent, and a weight for each column.
pub fn read_block(header: Line, columns: [Orbital], lines: [Line]) -> Block {
  claim if succeeds { result.columns == columns and result.rows.size == lines.size }
  claim if succeeds {
    meaning.cells_of(result) == lines.map(line => meaning.numbers_in(line.words))
  }

  if lines.is_empty() { fail header.refusal("the block has no rows") }
  Block { columns, rows: lines.map(line => line.read_row(columns.size)) }
}

fn Line.read_row(self, width: Size) -> Row {
  claim if succeeds { result.weights.size == width and @words.size == width + 1 }
  claim if succeeds { meaning.cells_in(result) == meaning.numbers_in(@words) }

  if @words.size != width + 1 {
    fail @unexpected("an exponent and {width.with_noun("weight", "weights")}")
  }

  row = Row {
    exponent: @read_exponent(@words[0]),
    weights: @words[1..].map(word => @read_number(word)),
  }

  prove every at in 1..@words.size { Number.parse(@words[at]) == row.weights[at - 1] }
  row
}

pub fn functions_of(header: Line, block: Block) -> List<Function> {
  claim if succeeds {
    meaning.columns_of(block.columns, meaning.cells_of(block)) == some(result)
  }

  claim if succeeds { result.size == block.columns.size }

  functions = block.functions().map(function => header.nonzero(function))
  proof meaning.columns_of_block(block, functions)
  functions
}

pub fn Line.nonzero(self, take function: Function) -> Function {
  if function.primitives.is_empty() { fail @refusal("a function's weights are all zero") }
  function
}

// Adds an element in a dialect that gives each one a single section. A second section usually means
// that two sets were pasted together, so it's refused.
pub fn add_element(edit set: BasisSet, header: Line, element: Element, functions: [Function]) {
  claim if succeeds {
    functions.size > 0 and meaning.is_extended(old set, set, element, functions)
  }

  if set.has(element) { fail header.refusal("{element.symbol} is defined twice") }
  if functions.is_empty() { fail header.refusal("{element.symbol} has no functions") }
  set[element] = Entry { functions }
}

// Adds to an element in a dialect where each block names its element.
pub fn add_functions(edit set: BasisSet, element: Element, take functions: List<Function>) {
  claim meaning.is_extended(old set, set, element, old functions)

  set.get_or_insert(element, Entry { functions: [] }).functions.append(functions)
}
