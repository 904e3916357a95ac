# Notes

## Rules that must always hold
1. Every exponent and nonzero weight keeps its exact decimal value, and every number in a potential
   keeps its exact value and its place, through any chain of dialects.
2. Regrouping never loses, adds or changes a function. So two exponents share a row only when they
   are exactly equal. A repeated function is never dropped or merged, and I'm told of every element
   that has one.
3. A block whose declared count is wrong is refused, and so is a file that stops partway through
   an element or a potential.
4. Each element comes from the set that I named for it, and is never filled from another set unless
   I asked for that. Its functions and potential travel together: no output loses a potential, or
   pairs one with another file's functions.
5. Two files are called the same exactly when they define the same functions and potentials for the
   compared elements, however they are laid out.
6. An element's d and higher functions are called spherical or cartesian only if its own file or
   `--harmonics` said so, and I'm always told when nobody did. That word is never lost: the output
   has it if the dialect can say it, and otherwise I'm told each element's own kind, never
   another's.
7. No output overwrites any of the run's inputs, whatever links lead to it, and even if it's given
   as `- < FILE`.
8. A run that fails leaves no half-written output file. If any input is refused, nothing in the
   `--out` folder changes.
9. A run whose output or notes were lost never exits with 0 or 1.
10. Each output in a folder is, byte for byte, what converting its input alone gives, and I get all
    of its notes. So no output replaces another from the same run, but a clash is reported only if
    two of them really would be one file.

## Other rules
### Reading
- A line may end with LF, CR LF or CR, even in one file.
- A file that ends too soon is refused at its last line, and an empty one at line 1.
- An exponent or a scale factor has to be positive, and a function needs a nonzero weight.
- An exponent that one function lists twice keeps both weights. They aren't added together.
- An element with two sections in a Gaussian, GAMESS or Turbomole file is refused. In the other
  dialects each block names its element, and they add up.
- A GAMESS file is a $DATA group of element names and blocks, as libraries export it, with no title
  or coordinates. Its rows have to be numbered in order.
- NWChem's BASIS line is refused if it says both spherical and cartesian, has REL or an unknown
  option, or has a quote that isn't closed. A first word that isn't an option is the set's name.
- In a Molpro file, an exponent that's in no `c` card's range is a function by itself, with weight
  1. Two commas with no value between them are refused, even on different lines.
- Only a Molpro file may begin with `spherical;` or `cartesian;`, in any letter case. `basis={` is
  then on the same line, or on the next that has more than a comment.
- An element that `--elements` lists has to be in each input, even for `compare`.

### Reading potentials
- A potential before the functions is refused, and so are functions after a potential, except
  inside Molpro's braces, where they may come in any order.
- Each term is one line, or one Molpro card. Counts and powers of r are plain digits, so `2.0` and
  `+2` are refused there.
- A line of two or more numbers and nothing else, just after a part's terms, is one term too many,
  and never a title.
- A Gaussian title may be a blank line or a comment. Several elements may share a potential, as
  they may a section, and no `****` follows it.
- A GAMESS potential has to be spelled out with GEN, so NONE is refused, like a library's name.
- NWChem's ECP line may have a name and PRINT or NOPRINT. An element's `nelec` and parts may be
  anywhere in the section. A second ECP section is refused.
- A Turbomole part's label has to agree with lmax, as `d` and `s-d` do with 2.

### Writing
- Numbers are written in one form, without trailing zeros, so `0.1300D+02` becomes `13.0`. A
  Gaussian scale factor is always written as 1.00.
- Elements keep their order, and each block has its largest exponent first.
- Comments and the set's name aren't copied. Turbomole output says `custom` unless `--name` is
  given.
- The word spherical or cartesian is dropped from a set that has only s and p functions, where it
  changes nothing.

### Notes and messages
- Notes come after the output. If one can't be written, the run exits with 2 and its output stays.
  With a folder, they come after all of the files, in the inputs' order, and before the paths.
- The reminders about spherical and cartesian come in that order, ahead of an output's other notes.
  They, and the one note on unstated elements, name their elements in the output's order. Each
  element with a repeat gets one note of its own.
- When a mix is refused for having unstated elements, the message names them, even if the other
  elements also disagree among themselves.
- With a folder, a bad input is reported ahead of any trouble with the outputs' names.
- On standard output, a file's name is printed as its own bytes, even if they aren't UTF-8. Notes
  and other messages show such a byte as an escape, like `\x{e4}`.
