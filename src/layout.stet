// Decides which of an element's functions go in a block together.
import ./basis { Function }
import ./blocks { Block }

pub type Layout =
  | separate  // a block for each function
  | sp        // the same, but an s and a p function with the same exponents are combined
  | general   // a block for each orbital type, with a column for each function

// The blocks are in order of orbital type. Functions of one type keep their order, except that a
// combined p function goes where its s function is.
pub fn arrange(functions: [Function], layout: Layout) -> List<Block> {
  // Each group becomes one block, which has a column for each of its functions and no others.
  claim result.size == grouped(functions, layout).size
  claim every at, group in grouped(functions, layout) {
    result[at].columns.size == group.size
      and every column, function in group { result[at].holds(column, function) }
  }

  grouped(functions, layout).map(group => blocks.tabulate(group))
}

fn grouped(functions: [Function], layout: Layout) -> List<List<Function>> {
  // No function is lost, added or changed.
  claim is_permutation(result.flat_map(group => group), functions)

  ordered = functions.sorted_by(function => Int(function.orbital))
  match layout {
    :separate => ordered.map(function => [function])
    :sp => pair_s_with_p(ordered)
    :general => ordered.chunks_by(function => function.orbital).map(chunk => chunk.list())
  }
}

fn pair_s_with_p(take waiting: List<Function>) -> List<List<Function>> {
  claim is_permutation(result.flat_map(group => group), old waiting)

  // A block of two has an s and a p function whose exponents are exactly equal.
  claim every group in result {
    group.size == 1
      or group.size == 2
        and group[0].orbital is :s
        and group[1].orbital is :p
        and group[0].exponents() == group[1].exponents()
  }

  var groups = List<List<Function>>()
  while not waiting.is_empty() {
    invariant is_permutation(groups.flat_map(group => group) + waiting, old waiting)

    first = waiting.remove(0)
    if waiting.find_where(other => can_combine(first, other)) is some(at) {
      groups.push([first, waiting.remove(at)])
    } else {
      groups.push([first])
    }
  }

  groups
}

fn can_combine(first: Function, second: Function) -> Bool {
  first.orbital is :s and second.orbital is :p and first.exponents() == second.exponents()
}
