// Harms that routing must never do, for the claims on Router.dispatch. The router's other claims
// share `matches` and `beats` with the code. These use neither, in case one of them has a slip.
//
// Throughout, `path` is a request's, and `pattern` is a route's.
import ./group_tree { GroupTree, starts_with }
import ./pattern { Segment }
import ./source { Route }

// No other route can take a request that a route spells out in full, as this pattern does.
pub spec fn spells_out(pattern: [Segment], path: [Text]) -> Bool {
  pattern.size == path.size
    and every i in 0..path.size { pattern[i] is :literal(word) and word == path[i] }
}

// A handler is never reached by a shorter path, another word, or an empty parameter.
pub spec fn fills_each_segment(pattern: [Segment], path: [Text]) -> Bool {
  pattern.size <= path.size and every i, segment in pattern {
    if segment is :literal(word) { path[i] == word } else { path[i].size > 0 }
  }
}

// Only a path parameter takes a longer path, and no segment that it takes is empty.
pub spec fn leaves_no_segment_over(pattern: [Segment], path: [Text]) -> Bool {
  if pattern.last() is some(:parameter(:path)) {
    every i in pattern.size - 1..path.size { path[i].size > 0 }
  } else {
    pattern.size == path.size
  }
}

// No parameter of any type takes a segment with a slash, which a handler could read as a deeper
// path than the one that was routed.
pub spec fn gives_no_parameter_a_slash(pattern: [Segment], path: [Text]) -> Bool {
  every i, value in path {
    if value.has('/') { i < pattern.size and pattern[i] is :literal(_) }
  }
}

// A parameter never takes a segment from a literal, in a route that's otherwise the same, unless
// that route stops short of the segments that a path parameter goes on to take.
pub spec fn robs_no_route(pattern: [Segment], path: [Text], routes: [Route]) -> Bool {
  pattern.size <= path.size and every other in routes {
    every i, segment in pattern {
      if segment is :parameter(_) and (i + 1 < pattern.size or i + 1 == path.size) {
        other.pattern != pattern.with_item_at(i, :literal(path[i]))
      }
    }
  }
}

// At or under a group's path, no path parameter takes one of that path's literals.
pub spec fn robs_no_group(pattern: [Segment], path: [Text], group_tree: GroupTree) -> Bool {
  every group in group_tree.places {
    if group.line is not none and starts_with(path, group.path) {
      every i, segment in group.path {
        if segment is :literal(_) {
          pattern.last() is not some(:parameter(:path)) or i < pattern.size - 1
        }
      }
    }
  }
}
