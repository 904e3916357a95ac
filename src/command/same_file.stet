// Says whether two paths lead to one file.
part of main

// Another run may replace a file between two lookups, and the disk may then give its identity to
// some other file. So the answer counts only if `first` stayed as it was.
fn is_one_file(first: Path, second: Path) -> Bool {
  claim if succeeds { io.is_same_file(first, second) returned result }

  loop {
    before = io.stat(first)
    is_same = io.is_same_file(first, second)
    if io.stat(first) == before { return is_same }
  }
}

// What makes two names the same file, until it's replaced. Unlike `is_one_file`, it needn't be
// asked of every pair.
type Identity = (Int, Int)

fn identity(found: io.Stat) -> Identity { (found.device, found.inode) }
