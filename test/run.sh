#!/bin/sh
# Runs the built program, $PROGRAM, on real files and pipes. It starts in an empty folder.
set -eu
examples=$(dirname "$0")/../examples

# Runs a command, saves what it prints in the files out and err, and checks its exit code.
expect_exit() {
  expected_code=$1
  shift
  code=0
  "$@" > out 2> err || code=$?
  if [ "$code" != "$expected_code" ]; then
    echo "$*: expected exit code $expected_code, but got $code: $(cat err)"
    exit 1
  fi
}

expect_text() {
  grep -qF -- "$2" "$1" || { echo "expected '$2' in $1, but got: $(cat "$1")"; exit 1; }
}

cp "$examples/6-31g.gbs" pople
expect_exit 0 "$PROGRAM" convert pople --to gaussian -o combined
"$PROGRAM" convert pople --to gaussian --layout separate | "$PROGRAM" convert - --to gaussian > again
diff combined again

# An input is protected even if it's given as standard input.
for command in 'convert - -e H' 'mix -t H=-' 'mix -t H=combined --fallback -'; do
  expect_exit 2 "$PROGRAM" $command --to gaussian -o pople < pople
  echo 'basis: the output would overwrite standard input' | diff - err
  diff "$examples/6-31g.gbs" pople
done
expect_exit 0 "$PROGRAM" convert - --to gaussian -o again < pople
diff combined again

# Each kind of difference lists a name's own bytes. These are Latin-1, UTF-8 and a private-use
# character, which is how the program holds the first one's odd byte.
second=$(printf 'sch\366fer')
echo 'cartesian; basis={s,C,1;d,O,1;s,O,2;ecp,O,2,0;1;2,1,1}' > "$second"
for letter in '\344' '\303\244' '\364\217\273\244'; do
  first=$(printf "sch${letter}fer")
  echo 'spherical; basis={s,H,1;d,O,1}' > "$first"
  expect_exit 1 "$PROGRAM" compare "$first" "$second"
  printf '%s\n' different "H: only in $first" "C: only in $second" \
    "O: spherical in $first, but cartesian in $second" "O: only in $second: s (2.0, 1.0)" \
    "O: potential only in $second" | cmp - out
done

expect_exit 0 "$PROGRAM" --help
expect_text out usage

# Output that's lost is trouble, whatever the command would have answered.
if [ -w /dev/full ]; then
  cp "$examples/cc-pvdz.nw" dunning
  for command in 'compare pople pople' 'compare pople dunning' 'convert pople --to nwchem' \
      'mix -t H=pople --to nwchem' '--help'; do
    expect_exit 2 sh -c "\"\$PROGRAM\" $command > /dev/full"
    echo 'basis: standard output: the disk is full' | diff - err
  done

  # So is a lost note, since nothing else says that the set needs a second look.
  echo 'basis={s,Na,1;ecp,Na,10,0;1;2,1,1}' > potential
  for command in 'convert dunning --to gaussian' 'mix -t O=pople --fallback dunning --to nwchem' \
      'convert potential --to gamess'; do
    expect_exit 2 sh -c "\"\$PROGRAM\" $command 2> /dev/full"
  done
  expect_exit 0 sh -c '"$PROGRAM" convert pople --to nwchem 2> /dev/full'

  # The output comes first, so it stays when a note is lost, and no note follows lost output.
  echo 'basis={d,C,0.8}' > unstated
  echo 'basis={s,H,0.8,0.8}' > repeated
  for file in unstated repeated; do
    expect_exit 0 "$PROGRAM" convert $file --to nwchem -o expected
    expect_text err 'basis: note: '
    expect_exit 2 sh -c "\"\$PROGRAM\" convert $file --to nwchem -o $file.nw 2> /dev/full"
    diff expected $file.nw
    expect_exit 2 sh -c "\"\$PROGRAM\" convert $file --to nwchem 2> /dev/full"
    diff expected out
    expect_exit 2 sh -c "\"\$PROGRAM\" convert $file --to nwchem > /dev/full"
    echo 'basis: standard output: the disk is full' | diff - err
  done
fi
