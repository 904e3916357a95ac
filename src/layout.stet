// Decides which of an element's functions go in a block together.
import ./basis { Function }
import ./blocks { Block }

pub type Layout =
  | separate  // a block for each function
  | sp        // the same, but an s and a p function with the same exponents are combined
  | general   // a block for each orbital type, with a column for each function

// The blocks are in order of orbital type. Functions of one type keep their order, except that a
// combined p function goes where its s function is.
pub fn arrange(functions: [Function], layout: Layout) -> List<Block> {
  ordered = functions.sorted_by(function => Int(function.orbital))
  groups: List<List<Function>> = match layout {
    :separate => ordered.map(function => [function])
    :sp => pair_s_with_p(ordered)
    :general => ordered.chunks_by(function => function.orbital).map(chunk => chunk.list())
  }

  groups.map(group => blocks.tabulate(group))
}

fn pair_s_with_p(take waiting: List<Function>) -> List<List<Function>> {
  var groups = List<List<Function>>()
  while not waiting.is_empty() {
    first = waiting.remove(0)
    if waiting.find_where(other => can_combine(first, other)) is some(at) {
      groups.push([first, waiting.remove(at)])
    } else {
      groups.push([first])
    }
  }

  groups
}

fn can_combine(first: Function, second: Function) -> Bool {
  first.orbital is :s and second.orbital is :p and first.exponents() == second.exponents()
}
