# Notes

## Open questions about the spec
None.

## Rules that must always hold
1. Every exponent and nonzero weight keeps its exact decimal value.
2. Regrouping never loses, adds or changes a function. So two exponents share a row only when they
   are exactly equal.
3. A block whose declared count is wrong is refused, and so is a file that stops partway through
   an element or a potential.
4. Each element comes from the set that I named for it. If it's missing there, it's never filled
   from another set unless I asked for that.
5. Two files are called the same exactly when they define the same functions and potentials, however
   they are laid out.
6. A run that fails leaves no half-written output file, and `--out` never overwrites an input,
   even one that's given as `- < FILE`. With a folder, no output overwrites any of the run's inputs.
   That holds whatever links lead to an input.
7. An output in a dialect that can say spherical or cartesian never loses that word.
8. A run whose output or notes were lost never exits with 0 or 1.
9. An output calls an element's d and higher functions spherical or cartesian only if that element's
   own file or `--harmonics` did, and I'm always told when nobody did.
10. No function is dropped or merged for being a repeat, and I'm told of every element that has one.
11. An element's functions and potential always travel together: no output loses a potential, or
    pairs one with another file's functions.
12. Every number in a potential keeps its exact value and its place, through any chain of dialects.
13. Files whose potentials differ for a compared element are never called the same.
14. Each output in a folder is, byte for byte, what converting its input alone gives, and I get all
    of its notes. So no output replaces another from the same run.
15. If any input is refused, nothing in the folder changes.
16. When an output can't say spherical or cartesian, I'm told each stated element's own kind, and
    never another's.
17. A run into a folder reports a clash only if two of its own outputs really would be one file.

## Other rules
- A Gaussian scale factor is multiplied into its exponents exactly, as its square, and 1.00 is
  written.
- An exponent or a scale factor has to be positive, and a function needs a nonzero weight.
- An exponent that one function lists twice keeps both weights. They aren't added together.
- Numbers are written in one form, without trailing zeros, so `0.1300D+02` becomes `13.0`.
- Blocks are written in order of orbital type, with the largest exponent first. Elements keep their
  order.
- A line may end with LF, CR LF or CR, even in one file.
- A file that ends too soon is refused at its last line, and an empty one at line 1.
- Comments aren't copied to the output.
- NWChem's BASIS line is refused if it says both spherical and cartesian, has REL or an unknown
  option, or has a quote that isn't closed. A first word that isn't an option is the set's name.
- A GAMESS file is a $DATA group of element names and blocks, as libraries export it, with no title
  or coordinates. Its rows have to be numbered in order.
- An element with two sections in a Gaussian, GAMESS or Turbomole file is refused. In the other
  dialects each block names its element, and they add up.
- A set's name isn't read from the input. Turbomole output says `custom` unless `--name` is given.
- In a Molpro file, an exponent that's in no `c` card's range is a function by itself, with weight
  1. Two commas with no value between them are refused, even on different lines.
- Only a Molpro file may begin with `spherical;` or `cartesian;`, in any letter case. `basis={` may
  then be on the same line.
- An element that two `--take` options name is refused. Each element taken from `--fallback` is
  reported on standard error.
- Notes come after the output. If one can't be written, the run exits with 2 and its output stays.
  With a folder, they come after all of the files, in the inputs' order, and before the paths.
- On standard output, a file's name is printed as its own bytes, even if they aren't UTF-8. Notes
  and other messages show such a byte as an escape, like `\x{e4}`.
- An element that `--elements` lists has to be in each input, even for `compare`.
- The word spherical or cartesian is dropped from a set that has only s and p functions, where it
  changes nothing.
- The reminders about spherical and cartesian come in that order, ahead of an output's other notes.
  Each names its elements in the output's order, leaving out those with only s and p functions.
- One note names all of the unstated elements, in the output's order. Each element with a repeat
  gets one note of its own.
- When a mix is refused for having unstated elements, the message names them, even if the other
  elements also disagree among themselves.
- A potential's counts and powers of r are plain digits, so `2.0` and `+2` are refused there.
- A potential before the functions is refused, and so are functions after a potential, except
  inside Molpro's braces, where they may come in any order.
- NWChem's ECP line may have a name and PRINT or NOPRINT. An element's `nelec` and parts may be
  anywhere in the section. A second ECP section is refused.
- A Turbomole part's label has to agree with lmax, as `d` and `s-d` do with 2.
- A Gaussian title may be a blank line or a comment. Several elements may share a potential, as
  they may a section, and no `****` follows it.
- A line of two or more numbers and nothing else, just after a part's terms, is one term too many,
  and never a title.
- Each term is one line, or one Molpro card.
- A GAMESS potential has to be spelled out with GEN, so NONE is refused, like a library's name.
- With a folder, an input that's given twice is refused, like any two whose outputs have one name.
- With a folder, a bad input is reported ahead of any trouble with the outputs' names.
