// Rejects ties between patterns, and picks the one that wins a path.
import ./pattern {
  Pattern, Segment, aligned, beats, exactly, intersection, matches, overlaps, settles,
}
import ./tree { Tree }

// A tree in which every path that matches a pattern has one winner.
pub type Matcher { pub readonly tree: Tree }
  claim every id in 0..@tree.patterns.size { has_no_earlier_tie(@tree.patterns, id) }

// The ids of two patterns that share some path on which no pattern wins.
pub data Tie { earlier: Size, later: Size }
pub data Ties { all: List<Tie> }

spec fn is_settled(patterns: [Pattern], a: [Segment], b: [Segment]) -> Bool {
  not overlaps(a, b) or beats(a, b) or beats(b, a) or any third in patterns { settles(third, a, b) }
}

spec fn has_no_earlier_tie(patterns: [Pattern], id: Int) -> Bool {
  require 0 <= id < patterns.size

  every earlier in 0..id { is_settled(patterns, patterns[earlier], patterns[id]) }
}

// A pattern that was there twice would tie with itself.
pub proof fn patterns_differ(matcher: Matcher, a: Int, b: Int) {
  require 0 <= a < matcher.tree.patterns.size, 0 <= b < matcher.tree.patterns.size, a != b
  claim matcher.tree.patterns[a] != matcher.tree.patterns[b]

  prove is_settled(
    matcher.tree.patterns,
    matcher.tree.patterns[min(a, b)],
    matcher.tree.patterns[max(a, b)],
  )
}

// Fails with a tie for each pattern that ties with an earlier one.
pub fn Matcher.new(take tree: Tree) -> Matcher {
  claim if succeeds { identical(result.tree, old tree) }

  var ties = List<Tie>()
  for later in 0..tree.patterns.size {
    // Until a tie is found, the patterns so far keep the claim on Matcher.
    invariant if ties.is_empty() {
      every id in 0..later { has_no_earlier_tie(tree.patterns, id) }
    }

    if find_earlier_tie(tree, later) is some(earlier) { ties.push(Tie { earlier, later }) }
  }

  if not ties.is_empty() { fail Ties { all: ties } }
  Matcher { tree }
}

fn find_earlier_tie(tree: Tree, id: Size) -> Size? {
  require id < tree.patterns.size
  claim if result is none { has_no_earlier_tie(tree.patterns, id) }

  pattern = tree.patterns[id]
  for other in tree.on_aligned_branches(pattern) {
    if other < id and is_tie(tree, tree.patterns[other], pattern) { return other }
  }

  none
}

fn is_tie(tree: Tree, a: [Segment], b: [Segment]) -> Bool {
  claim result or is_settled(tree.patterns, a, b)

  if beats(a, b) or beats(b, a) or not overlaps(a, b) { return false }

  // A pattern that settles them has a literal just where either of them has one.
  not tree.on_own_branch(intersection(a, b)).any(third => settles(tree.patterns[third], a, b))
}

// The id of the pattern that wins the path, or none if no pattern matches it.
pub fn Matcher.winner(self, path: [Text]) -> Size? {
  claim (result is none) == every pattern in @tree.patterns { not matches(pattern, path) }
  claim if result is some(best) {
    best < @tree.patterns.size
      and matches(@tree.patterns[best], path)
      and every id, other in @tree.patterns {
        if id != best and matches(other, path) { beats(@tree.patterns[best], other) }
      }
  }

  patterns = @tree.patterns
  candidates = @tree.on_aligned_branches(exactly(path))
  prove every pattern in patterns {
    if matches(pattern, path) { aligned(pattern, exactly(path)) }
  }

  var best: Size? = none
  for at, id in candidates {
    invariant if best is some(leader) { leader < patterns.size and matches(patterns[leader], path) }
    invariant every seen in candidates[..at] {
      if seen < patterns.size and matches(patterns[seen], path) {
        best is some(leader) and not beats(patterns[seen], patterns[leader])
      }
    }

    if not matches(patterns[id], path) { continue }
    if best is some(leader) and not beats(patterns[id], patterns[leader]) { continue }
    best = id
  }

  // Nothing that matches beats the leader. If the leader didn't beat one of them in turn, a third
  // pattern would have to settle the pair, and that one would match and beat the leader.
  prove every a in patterns {
    every b in patterns {
      if matches(a, path) and matches(b, path) {
        overlaps(a, b) and every third in patterns {
          if settles(third, a, b) { matches(third, path) }
        }
      }
    }
  }

  best
}
