// Decides which of an element's functions go in a block together.
part proofs/layout

import ./basis { Function }
import ./blocks { Block }

pub type Layout =
  | separate  // a block for each function
  | sp        // the same, but an s and a p function with the same exponents are combined
  | general   // a block for each orbital type, with a column for each function

// Functions of one type keep their order, except that a combined p function goes where its s
// function is.
pub fn arrange(functions: [Function], layout: Layout) -> List<Block> {
  // Each group becomes one block, which has a column for each of its functions and no others.
  claim result.size == grouped(functions, layout).size
  claim every at, group in grouped(functions, layout) {
    result[at].columns.size == group.size
      and every column, function in group { result[at].holds(column, function) }
  }

  // The blocks are in order of orbital type.
  claim every at in 1..result.size { Int(result[at - 1].columns[0]) <= Int(result[at].columns[0]) }

  // A block has one function.
  claim if layout is :separate {
    every block in result { block.columns.size == 1 }
  }

  // A block has one orbital type, and no other block has that type.
  claim if layout is :general {
    every at, block in result {
      (every orbital in block.columns { orbital == block.columns[0] })
        and every earlier in result[..at] { earlier.columns[0] != block.columns[0] }
    }
  }

  // Only s and p are combined, and never two that have different exponents.
  claim if layout is :sp {
    every at, block in result {
      (block.columns.size == 1 or block.columns == [:s, :p])
        and every function in grouped(functions, layout)[at] {
          block.exponents() == function.exponents()
        }
    }
  }

  // No s and p are left apart that could be combined.
  claim if layout is :sp {
    every s in result {
      every p in result {
        if s.columns == [:s] and p.columns == [:p] { s.exponents() != p.exponents() }
      }
    }
  }

  grouped(functions, layout).map(group => blocks.tabulate(group))
}

fn grouped(functions: [Function], layout: Layout) -> List<List<Function>> {
  // No function is lost, added or changed.
  claim is_permutation(result.flat_map(group => group), functions)
  claim in_order(result)
  claim match layout {
    :separate => every group in result { group.size == 1 }
    :sp => (every group in result { is_single_or_pair(group) }) and leaves_no_pair(result)
    :general => has_one_group_per_type(result)
  }

  ordered = functions.sorted_by(function => Int(function.orbital))
  match layout {
    :separate => ordered.map(function => [function])
    :sp => pair_s_with_p(ordered)
    :general => split_by_type(ordered)
  }
}

fn split_by_type(ordered: [Function]) -> List<List<Function>> {
  proved require is_by_type(ordered)
  claim result.flat_map(group => group) == ordered
  claim has_one_group_per_type(result)

  proof runs_are_types(ordered)
  prove ordered.chunks_by(function => function.orbital).map(chunk => chunk)
    == ordered.chunks_by(function => function.orbital)
  ordered.chunks_by(function => function.orbital).map(chunk => chunk.list())
}

fn pair_s_with_p(take waiting: List<Function>) -> List<List<Function>> {
  proved require is_by_type(waiting)
  claim is_permutation(result.flat_map(group => group), old waiting)
  claim every group in result { is_single_or_pair(group) }
  claim in_order(result) and leaves_no_pair(result)

  var groups = List<List<Function>>()
  while not waiting.is_empty() {
    invariant is_permutation(groups.flat_map(group => group) + waiting, old waiting)
    invariant is_by_type(waiting) and in_order(groups) and leaves_no_pair(groups)
    invariant every group in groups {
      is_single_or_pair(group) and every later in waiting {
        Int(group[0].orbital) <= Int(later.orbital)
          and not (group.size == 1 and is_pair(group[0], later))
      }
    }

    first = waiting.remove(0)
    if waiting.find_where(other => can_combine(first, other)) is some(at) {
      groups.push([first, waiting.remove(at)])
    } else {
      groups.push([first])
    }
  }

  groups
}

fn can_combine(first: Function, second: Function) -> Bool {
  first.orbital is :s and second.orbital is :p and first.exponents() == second.exponents()
}
