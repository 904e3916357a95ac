# Reviews

## 2027-01-09, at f5fbf1e
One bug was found, and it's minor. No run gave a wrong number or panicked.

### What was tried
- 600 random sets with ties, repeats, zero weights and potentials, each sent through five
  conversions and checked against its known answer. All came back exact.
- A set with potentials in each dialect: cut at every byte, with each line dropped, doubled or joined
  to the next, and with each count off by one. Every wrong count was refused.
- About 50 odd files by hand: a byte order mark, titles that look like counts, numbers at their
  limits, and a second set inside a file.
- Folders: odd and overlong names, links, `--out .` and `..`, a failed save, a killed run and its
  rerun, 3,000 inputs with 64 file descriptors, and several runs at once.
- Full and closed streams, and the program piped into itself. A 6 MB set of all 118 elements was
  converted and compared in about a second for each dialect.

No chemistry program or published library file was at hand, so neither was tried.

### Bugs
**1. Runs that overlap in one folder stop partway, and blame a clash of names that isn't there.**

    mkdir sets new
    for i in $(seq 20); do cp examples/6-31g.gbs sets/$i.gbs; done
    for k in 1 2 3 4; do basis convert sets/*.gbs --to molpro --out new >/dev/null & done; wait

- *Right answer:* each run replaces the 20 outputs and exits with 0. The ticket says that another
  run's outputs are replaced. The inputs are good, and no two of their outputs have the same name,
  even if case is ignored. Jobs on a cluster that each refresh a shared folder would do this.
- *What it did:* some runs exit with 2 after saving part of their outputs, and say, for example,
  `basis: sets/17.gbs and sets/19.gbs would both be written to 19.mpro`. That's false, and README.md
  says that such a clash changes nothing in the folder. When each run also had a last input of its
  own, the failed runs' outputs for those were never written. The files that were saved were whole
  and right.
- *How often:* in 99 of 100 tries with four runs, 65 of 100 with three, and none of 100 with two, on
  a Linux ext disk with four cores. Runs for different dialects didn't disturb each other.

### For the owner to decide
Each of these was seen, and looks deliberate or can't be helped, but could hurt a user. The first
three give a wrong set with exit code 0 and no warning.

1. **A file that's cut off can lose its potentials.** A Gaussian file cut after a `****` loses the
   later elements too. NWChem and GAMESS files cut after the functions' closing line give valence
   functions with no potential. Should the output of this program have a closing comment, so that a
   cut can be noticed at least there?
2. **A lost line can't be noticed where nothing is counted.** That goes for an NWChem row, a term in
   NWChem or Turbomole, and a whole Molpro card. An NWChem potential that has lost its highest part
   is read with a lower lmax, and if only that part's header is lost, its terms join the part
   before. README.md said, with no exception, that a missing part is refused.
3. **An NWChem `"cd basis"` is written as `"ao basis"`,** so a fitting set becomes the orbital set.
   Should there be a note?
4. **A folder's output replaces any plain file of its name, even one that no run made.**
   `convert sets/x.gbs --to nwchem --out sets` silently replaces a hand-written `sets/x.nw`.
5. **A failed save leaves a folder partly new and partly old.** The exit code is 2, and the message
   names the file that failed, but the ones that were replaced aren't listed.
6. **The reminder about spherical or cartesian names no elements.** A mix of a cartesian C and a
   spherical O for Gaussian exits with 0, and says that its functions are "spherical and cartesian,
   so say that in the job". It doesn't say which is which.
7. **`compare` says `same` for a cartesian file and one that says neither word,** with no note, though
   a program whose default is spherical would use different functions.
8. **An input behind a link that leads out of the `--out` folder is denied,** as NOTES.md asks about.
   That includes `convert x.gbs --to molpro --out .` when `x.gbs` is itself a link to a library
   elsewhere. Nothing is written, but the message tells the user to edit package.stet.
9. **The shell's `>` and `>>` can still spoil an input.** `convert x --to nwchem > x` leaves x empty,
   and `>> x` exits with 0 and leaves a file that's refused.
