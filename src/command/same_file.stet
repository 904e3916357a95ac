// Says whether two paths lead to one file, while other runs may be replacing files.
//
// Two paths are one file if they have the same identity. But a file keeps its identity only until
// it's replaced, and the disk may then give that identity to another file. So two lookups that were
// made at different moments can match for different files, or differ for one. They count only if
// one of the files was watched, and stayed as it was while the other was looked up.
part of main

type Identity = (Int, Int)

fn identity(found: io.Stat) -> Identity { (found.device, found.inode) }

// A file that was missing throughout is `steady(none)`.
type Watched = steady(io.Stat?) | changed

// Returns what `look_up` found, and what became of each file meanwhile.
fn while_watching<T>(files: [Path], look_up: fn() -> T fails io.Error) -> (T, List<Watched>) {
  claim if succeeds {
    result.1.size == files.size and every at, file in result.1 {
      file is :changed
        or any io.stat(path) returned seen { identical(path, files[at]) and file == :steady(seen) }
    }
  }

  before = files.map(file => io.stat(file))
  found = look_up()
  after = files.map(file => io.stat(file))
  (found, List.filled_by(files.size, at => watched_between(before[at], after[at])))
}

fn watched_between(before: io.Stat?, after: io.Stat?) -> Watched {
  if before == after { :steady(after) } else { :changed }
}

fn is_one_file(first: Path, second: Path) -> Bool {
  claim if succeeds { io.is_same_file(first, second) returned result }

  loop {
    (is_same, watched) = while_watching([first], () => io.is_same_file(first, second))
    if watched[0] is :steady(_) { return is_same }
  }
}

// A folder may get thousands of outputs, which is too many to ask `is_one_file` about every pair.
// Each of the two types below holds some files, and finds the position of the one that a path leads
// to. They differ in whether their files were watched.

// Files that were watched while some other paths were looked up. An identity settles the question
// for those that were steady, so only the rest are asked about.
type WatchedFiles { paths: List<Path>, steady: Map<Identity, Size>, unsettled: List<Size> }

fn WatchedFiles.new(paths: [Path], watched: [Watched]) -> WatchedFiles {
  claim identical(result.paths[..], paths)
  claim every at, file in watched {
    result.unsettled.has(at) or file is :steady(some(found)) and result.steady.has(identity(found))
  }

  var steady = Map<Identity, Size>(), unsettled = List<Size>()
  for at, file in watched {
    if file is :steady(some(found)) { steady[identity(found)] = at } else { unsettled.push(at) }
  }

  WatchedFiles { paths, steady, unsettled }
}

// `found` is what was at `path` during the watch.
fn WatchedFiles.find(self, path: Path, found: io.Stat) -> Size? {
  claim if succeeds and result is none {
    not @steady.has(identity(found)) and every at in @unsettled {
      at < @paths.size and is_one_file(path, @paths[at]) returned false
    }
  }

  if @steady.get(identity(found)) is some(at) { return at }
  for at in @unsettled {
    if is_one_file(path, @paths[at]) { return at }
  }

  none
}

// Files that this run has saved, and that nobody has watched since. So the maps only say which ones
// to ask about. Identities cover any rule that a disk has for taking two names as one. Spellings
// cover the usual rules, about case and accents, even if another run has replaced the file.
type SavedFiles {
  paths: List<Path> = [],
  by_identity: Map<Identity, Size> = Map(),
  by_spelling: Map<Text, List<Size>> = Map(),
}

// `name` is the last part of `path`.
fn SavedFiles.add(edit self, path: Path, name: Str) {
  at = @paths.size
  @paths.push(path)
  @by_spelling.get_or_insert(unicode.name_key(name), []).push(at)
  if io.stat(path) is some(found) { @by_identity[identity(found)] = at }
}

fn SavedFiles.find(self, path: Path, name: Str) -> Size? {
  found = try io.stat(path)
  var candidates = copy @by_spelling.get(unicode.name_key(name)) else []
  if @by_identity.get(identity(found)) is some(at) { candidates.push(at) }
  for at in candidates {
    if is_one_file(@paths[at], path) { return at }
  }

  none
}
