# Reviews

## 2027-01-09, at f5fbf1e
One bug was found, and it's minor. No run gave a wrong number or panicked.

### What was tried
- 600 random sets with ties, repeats, zero weights and potentials, each sent through five
  conversions and checked against its known answer. All came back exact.
- A set with potentials in each dialect: cut at every byte, with each line dropped, doubled or joined
  to the next, and with each count off by one. Every wrong count was refused.
- About 50 odd files by hand: a byte order mark, titles that look like counts, numbers at their
  limits, and a second set inside a file.
- Folders: odd and overlong names, links, `--out .` and `..`, a failed save, a killed run and its
  rerun, 3,000 inputs with 64 file descriptors, and several runs at once.
- Full and closed streams, and the program piped into itself. A 6 MB set of all 118 elements was
  converted and compared in about a second for each dialect.

No chemistry program or published library file was at hand, so neither was tried.

### Bugs
**1. Runs that overlap in one folder stop partway, and blame a clash of names that isn't there.**

    mkdir sets new
    for i in $(seq 20); do cp examples/6-31g.gbs sets/$i.gbs; done
    for k in 1 2 3 4; do basis convert sets/*.gbs --to molpro --out new >/dev/null & done; wait

- *Right answer:* each run replaces the 20 outputs and exits with 0. The ticket says that another
  run's outputs are replaced. The inputs are good, and no two of their outputs have the same name,
  even if case is ignored. Jobs on a cluster that each refresh a shared folder would do this.
- *What it did:* some runs exit with 2 after saving part of their outputs, and say, for example,
  `basis: sets/17.gbs and sets/19.gbs would both be written to 19.mpro`. That's false, and README.md
  says that such a clash changes nothing in the folder. When each run also had a last input of its
  own, the failed runs' outputs for those were never written. The files that were saved were whole
  and right.
- *How often:* in 99 of 100 tries with four runs, 65 of 100 with three, and none of 100 with two, on
  a Linux ext disk with four cores. Runs for different dialects didn't disturb each other.

### For the owner to decide
Each of these was seen, and looks deliberate or can't be helped, but could hurt a user. The first
three give a wrong set with exit code 0 and no warning.

1. **A file that's cut off can lose its potentials.** A Gaussian file cut after a `****` loses the
   later elements too. NWChem and GAMESS files cut after the functions' closing line give valence
   functions with no potential. Should the output of this program have a closing comment, so that a
   cut can be noticed at least there?
2. **A lost line can't be noticed where nothing is counted.** That goes for an NWChem row, a term in
   NWChem or Turbomole, and a whole Molpro card. An NWChem potential that has lost its highest part
   is read with a lower lmax, and if only that part's header is lost, its terms join the part
   before. README.md said, with no exception, that a missing part is refused.
3. **An NWChem `"cd basis"` is written as `"ao basis"`,** so a fitting set becomes the orbital set.
   Should there be a note?
4. **A folder's output replaces any plain file of its name, even one that no run made.**
   `convert sets/x.gbs --to nwchem --out sets` silently replaces a hand-written `sets/x.nw`.
5. **A failed save leaves a folder partly new and partly old.** The exit code is 2, and the message
   names the file that failed, but the ones that were replaced aren't listed.
6. **The reminder about spherical or cartesian names no elements.** A mix of a cartesian C and a
   spherical O for Gaussian exits with 0, and says that its functions are "spherical and cartesian,
   so say that in the job". It doesn't say which is which.
7. **`compare` says `same` for a cartesian file and one that says neither word,** with no note, though
   a program whose default is spherical would use different functions.
8. **An input behind a link that leads out of the `--out` folder is denied,** as NOTES.md asks about.
   That includes `convert x.gbs --to molpro --out .` when `x.gbs` is itself a link to a library
   elsewhere. Nothing is written, but the message tells the user to edit package.stet.
9. **The shell's `>` and `>>` can still spoil an input.** `convert x --to nwchem > x` leaves x empty,
   and `>> x` exits with 0 and leaves a file that's refused.

## 2027-01-09, a second review, at 6912a96
One more bug was found, and it's minor. No whole, well-formed file gave a wrong set or verdict, and
nothing panicked. The code hasn't changed since the review above, so its bug and gaps still stand.

### What was tried
- About 3,000 runs of `compare` and 3,000 of `mix`, on files that a separate writer made from known
  answers in all five dialects. They had shuffled blocks, odd spellings of numbers, scale factors,
  each line ending, and titles such as `H 0` and `****`. Every verdict, listed difference, mix,
  refusal and note was right. A mix's output was read by `compare`.
- About 18,000 of those files with a word or two replaced, by extreme numbers among other things.
  Only the exit code was checked, and it was always 0 or 2.
- Files pasted together in each pair of dialects, about 35 odd files by hand, and UTF-16.
- Named pipes, `<(...)`, `/dev/stdin`, `--out` onto a stream that's being appended to, non-blocking
  pipes, a reader of 7,200 notes that stalls, and signals while reading.
- An input replaced and a folder removed during a run, links that stay inside the folder, names in
  other encodings, and a path of 3,800 bytes.
- A number of a million digits, 2,000 functions in one block, a part of 200,000 terms, 30,000
  functions compared in reverse order, and 100 MB of random bytes. None took over 3 seconds.

File permissions weren't tried as an ordinary user, and again no chemistry program was at hand.

### Bugs
**1. `compare` garbles a file's name if it isn't UTF-8.**

    echo 'basis={s,H,1}' > $'sch\xe4fer'
    echo 'basis={s,C,1}' > $'sch\xf6fer'
    basis compare $'sch\xe4fer' $'sch\xf6fer' | od -An -tx1

- *Right answer:* `H: only in` and then the name, which is all that says which file has the element.
  The name should have its own bytes, as in the paths that `convert` prints, or a readable escape,
  as in the notes (`sch\x{e4}fer`). Old collections have such Latin-1 names.
- *What it did:* it printed `f4 8f bb a4` for the byte `e4`, and `f4 8f bb b6` for `f6`. Those are
  private-use characters, so neither name is that of a file, and a script that looks for its file's
  name in the list finds nothing. The verdict and the exit code were right.

### For the owner to decide
Each of these was seen. The first two give a wrong set with exit code 0 and no warning, and the list
of lost lines in README.md's Limits has neither.

1. **An NWChem block that has lost its header joins the block before,** if they have as many columns.
   With `H P` commented out and its row left in, `H S`, `0.122 1.0`, `#H P`, `0.727 1.0` gives one s
   function of two terms, and no p function.
2. **A Molpro potential that has lost its `ECP` card can be read as exponents.** The lines
   `s,Na,0.5;`, `!ECP,Na,10,0;`, `1;` and `2,1.378,10.839;` give five s functions and no potential.
   It takes a card with no `c` card just before, and only positive numbers in the potential. Should
   a list of exponents go on past a semicolon?
3. **A Molpro file that begins with `cartesian;` or `spherical;` is refused,** as not being "the start
   of a basis set in a known dialect". It's accepted without the semicolon, which any other card may
   have. A test allows this refusal, but README.md and NOTES.md don't mention it.
4. **`mix` reads a file again for each `--take` that names it.** When `lib` was replaced during
   `-t H=lib -t O=slow -t C=lib`, H came from the old version and C from the new, with exit code 0. A
   named pipe that's given twice waits for a second writer, and a piped `/dev/stdin` that's given
   twice is blamed for having no set. `-t H,C=lib` reads it once.
5. **Standard input can go into a folder under another name.** `/dev/stdin` gives `new/stdin.mpro`, and
   `<(zcat a.gz)` gives a name such as `new/63.mpro`, which the next such run replaces with another
   set. Only `-` is refused.
6. **A misspelled or shortened word just after NWChem's `BASIS` is taken for the set's name.** So
   `BASIS spher` and `BASIS spherical, print` lose the word. The note on unstated elements does
   appear.
7. **A `K` block in a .gbs file is refused,** though README.md says that types go up to k. There,
   l = 7 has to be `J`, and is written so. Whether Psi4 agrees couldn't be checked.
