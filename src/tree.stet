// The segment-matching tree. Patterns that start alike share nodes.
//
// A node has one branch for all parameters, and types are tested where a pattern ends. With a
// branch for each type, no order of trying them would suit both /{int}/a against /{text}/{text},
// and /{text}/a against /{int}/{text}. With one, trying literals first always finds the winner.
// Only a path parameter has a branch of its own, which comes last since it loses to the others.
import ./pattern { Pattern, Segment, aligned, is_open }

pub const root: Size = 0

// Children are positions in the tree's `nodes`, so that a long path needs no recursion.
pub data Node {
  literals: Map<Text, Size> = Map(),
  parameter: Size? = none,
  rest: Size? = none,
  takes_more: Bool = false,  // A path parameter ends here, so any further segment stays here.
  ends: List<Size> = [],  // The ids of the patterns that end here. They differ only in their types.
}

// A pattern's id is its position in `patterns`.
pub type Tree { pub readonly nodes: List<Node>, pub readonly patterns: List<Pattern> }
  claim @nodes.size > 0
  claim every id in 0..@patterns.size { is_filed(@nodes, @patterns[id], id) }

fn Node.child(self, segment: Segment) -> Size? {
  match segment {
    :literal(word) => try @literals.get(word)
    :parameter(:path) => @rest
    :parameter(_) => @parameter
  }
}

// The node that the first `depth` segments of the pattern lead to.
spec fn node_at(nodes: [Node], pattern: [Segment], depth: Int) -> Int? {
  decreases max(depth, 0)

  if depth <= 0 { return root }
  parent = try nodes.get(try node_at(nodes, pattern, depth - 1))
  try parent.child(try pattern.get(depth - 1))
}

spec fn is_filed(nodes: [Node], pattern: [Segment], id: Int) -> Bool {
  node_at(nodes, pattern, pattern.size) is some(at)
    and 0 <= at < nodes.size
    and (nodes[at].takes_more or not is_open(pattern))
    and any end in nodes[at].ends { end == id }
}

// Whether `after` has every branch and every end that `before` has.
spec fn extends(after: [Node], before: [Node]) -> Bool {
  after.size >= before.size and every at in 0..before.size {
    (every word, child in before[at].literals { after[at].literals.get(word) == child })
      and (before[at].parameter is none or after[at].parameter == before[at].parameter)
      and (before[at].rest is none or after[at].rest == before[at].rest)
      and (after[at].takes_more or not before[at].takes_more)
      and every end in before[at].ends { after[at].ends.has(end) }
  }
}

proof fn paths_survive(after: [Node], before: [Node], pattern: [Segment], depth: Int) {
  require extends(after, before)
  claim if node_at(before, pattern, depth) is some(at) { node_at(after, pattern, depth) == at }
  decreases max(depth, 0)

  if depth > 0 { paths_survive(after, before, pattern, depth - 1) }
}

pub fn Tree.new() -> Tree {
  claim result.patterns.is_empty()

  Tree { nodes: [Node {}], patterns: [] }
}

// Returns the pattern's id, which is a new one unless the tree already has the same pattern.
pub fn Tree.add(edit self, pattern: [Segment]) -> Size {
  claim result < @patterns.size and @patterns[result] == pattern
  claim @patterns == old @patterns or @patterns == old @patterns + [pattern]

  last = make_path(edit @nodes, pattern)
  prove every id in 0..@patterns.size { is_filed(@nodes, @patterns[id], id) } by {
    paths_survive(@nodes, old @nodes, @patterns[id], @patterns[id].size)
  }

  for id in @nodes[last].ends {
    if @patterns[id] == pattern { return id }
  }

  added = @patterns.size
  @nodes[last].ends.push(added)
  if is_open(pattern) { @nodes[last].takes_more = true }
  @patterns.push(pattern)
  prove every id in 0..@patterns.size { is_filed(@nodes, @patterns[id], id) }

  added
}

// Adds any nodes that the pattern lacks, and returns the one where it ends.
fn make_path(edit nodes: List<Node>, pattern: [Segment]) -> Size {
  claim extends(nodes, old nodes)
  claim node_at(nodes, pattern, pattern.size) == result

  var at = root
  for depth, segment in pattern {
    invariant node_at(nodes, pattern, depth) == at

    spec before = nodes
    at = make_child(edit nodes, at, segment)
    proof paths_survive(nodes, before, pattern, depth)
  }

  at
}

fn make_child(edit nodes: List<Node>, parent: Size, segment: Segment) -> Size {
  claim extends(nodes, old nodes)
  claim parent < nodes.size and nodes[parent].child(segment) == result

  if nodes[parent].child(segment) is some(child) { return child }
  added = nodes.size
  match segment {
    :literal(word) => nodes[parent].literals[word] = added
    :parameter(:path) => nodes[parent].rest = added
    :parameter(_) => nodes[parent].parameter = added
  }

  nodes.push(Node {})
  added
}

proof fn passes_through(nodes: [Node], pattern: [Segment], depth: Int, end: Int) {
  require depth <= end, node_at(nodes, pattern, end) is not none
  claim node_at(nodes, pattern, depth) is not none
  decreases end - depth

  if depth < end and end > 0 { passes_through(nodes, pattern, depth, end - 1) }
}

// The ids of the patterns that line up with this one, whatever their parameters' types. A parameter
// lines up with any literal, so this may follow many branches.
pub fn Tree.on_aligned_branches(self, query: [Segment]) -> List<Size> {
  claim every id in 0..@patterns.size {
    if aligned(@patterns[id], query) {
      any found in result { found == id }
    }
  }

  var reached: List<Size> = [root]
  for depth, segment in query {
    invariant every pattern in @patterns {
      if aligned(pattern, query) {
        any at in reached { node_at(@nodes, pattern, min(depth, pattern.size)) == at }
      }
    }

    prove every pattern in @patterns {
      if depth < pattern.size { node_at(@nodes, pattern, depth + 1) is not none }
    } by {
      passes_through(@nodes, pattern, depth + 1, pattern.size)
    }

    reached = reached.flat_map(at => {
      var next = @nodes[at].children_for(segment)
      if @nodes[at].takes_more { next.push(at) }
      next
    })
  }

  ids = reached.flat_map(at => @nodes[at].ends)
  if is_open(query) { ids + @ends_below(reached, query.size) } else { ids }
}

// The ids of the patterns that go on past one of these nodes, which are all at one depth.
fn Tree.ends_below(self, starts: [Size], start_depth: Size) -> List<Size> {
  claim every id, pattern in @patterns {
    if start_depth < pattern.size
        and any at in starts { node_at(@nodes, pattern, start_depth) == at } {
      any found in result { found == id }
    }
  }

  var reached = copy starts, ids = List<Size>()
  spec var depth: Int = start_depth
  while not reached.is_empty() {
    invariant depth >= start_depth
    invariant every id, pattern in @patterns {
      if start_depth < pattern.size
          and any at in starts { node_at(@nodes, pattern, start_depth) == at } {
        if depth < pattern.size {
          any at in reached { node_at(@nodes, pattern, depth) == at }
        } else {
          any found in ids { found == id }
        }
      }
    }

    prove every pattern in @patterns {
      if depth < pattern.size { node_at(@nodes, pattern, depth + 1) is not none }
    } by {
      passes_through(@nodes, pattern, depth + 1, pattern.size)
    }

    spec depth += 1
    reached = reached.flat_map(at => @nodes[at].children())
    ids.extend(reached.flat_map(at => @nodes[at].ends))
  }

  ids
}

// The ids of the patterns that take this one's own branch at each node, to its end or to a path
// parameter of theirs. This follows one line of nodes, however many literals are beside it.
pub fn Tree.on_own_branch(self, query: [Segment]) -> List<Size> {
  var at = root, ids = List<Size>()
  for segment in query {
    if @nodes[at].rest is some(rest) { ids.extend(@nodes[rest].ends) }
    at = @nodes[at].child(segment) else return ids
  }

  if not is_open(query) { ids.extend(@nodes[at].ends) }
  ids
}

// The children that a segment can lead to.
inline fn Node.children_for(self, segment: Segment) -> List<Size> {
  claim every other: Segment {
    if other is :parameter(_) or segment is :parameter(_) or other == segment {
      @child(other) is none or any child in result { @child(other) == child }
    }
  }

  :literal(word) = segment else return @children()
  var children = List<Size>()
  if @literals.get(word) is some(child) { children.push(child) }
  @add_parameter_children(edit children)
  children
}

inline fn Node.children(self) -> List<Size> {
  claim every segment: Segment {
    @child(segment) is none or any child in result { @child(segment) == child }
  }

  var children = @literals.values()
  @add_parameter_children(edit children)
  children
}

inline fn Node.add_parameter_children(self, edit children: List<Size>) {
  if @parameter is some(child) { children.push(child) }
  if @rest is some(child) { children.push(child) }
}
