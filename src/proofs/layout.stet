// What each layout's groups look like, for the proof of `arrange`.
part of layout

spec fn in_order(groups: [List<Function>]) -> Bool {
  (every group in groups { group.size > 0 })
    and every at in 1..groups.size { Int(groups[at - 1][0].orbital) <= Int(groups[at][0].orbital) }
}

spec fn has_one_group_per_type(groups: [List<Function>]) -> Bool {
  (every group in groups {
    group.size > 0 and every function in group { function.orbital == group[0].orbital }
  })
    and every at in 0..groups.size {
      every earlier in 0..at { Int(groups[earlier][0].orbital) < Int(groups[at][0].orbital) }
    }
}

spec fn is_pair(s: Function, p: Function) -> Bool {
  s.orbital is :s and p.orbital is :p and s.exponents() == p.exponents()
}

spec fn is_single_or_pair(group: [Function]) -> Bool {
  group.size == 1 or group.size == 2 and is_pair(group[0], group[1])
}

spec fn leaves_no_pair(groups: [List<Function>]) -> Bool {
  every s in groups {
    every p in groups { not (s.size == 1 and p.size == 1 and is_pair(s[0], p[0])) }
  }
}

spec fn is_by_type(functions: [Function]) -> Bool {
  every at in 0..functions.size {
    every earlier in 0..at {
      Int(functions[earlier].orbital) <= Int(functions[at].orbital)
    }
  }
}

proof fn runs_are_types(ordered: [Function]) {
  require is_by_type(ordered)
  decreases ordered.size

  spec runs = ordered.chunks_by(function => function.orbital)
  claim has_one_group_per_type(runs)
  claim if ordered.size > 0 { runs[0][0] == ordered[0] }

  if ordered.size > 0 {
    rest = ordered[runs[0].size..]
    prove runs[0] == ordered[..runs[0].size]
    prove runs[1..] == rest.chunks_by(function => function.orbital)
    runs_are_types(rest)
  }
}
