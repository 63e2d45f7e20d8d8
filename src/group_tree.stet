// The groups' whole paths, and which of them keeps a request from a path parameter.
//
// A group's path is added from where its outer group's ends, so deep nesting costs no more than its
// lines do. Groups don't compete as routes do, so each type has its own branch.
import ./pattern { Kind, Pattern, Segment }

pub const root: Size = 0

// The end of a path that some group's starts with. Children are positions in the tree's `places`.
pub data Place {
  path: ProofOnly<Pattern>,
  depth: Size = 0,
  last_literal: Int = -1,  // Its position in the path, or -1 if there's none.
  line: Int? = none,       // Of the first group that has just this path.
  branches: Map<Segment, Size> = Map(),
}

pub type GroupTree { pub readonly places: List<Place> }

// Whether a group with this path keeps a request from a path parameter at position `start`.
pub spec fn keeps(group: [Segment], path: [Text], start: Int) -> Bool {
  starts_with(path, group) and any at in 0..group.size { at >= start and group[at] is :literal(_) }
}

spec fn starts_with(path: [Text], group: [Segment]) -> Bool {
  group.size <= path.size and every at in 0..group.size { group[at].accepts(path[at]) }
}

pub fn GroupTree.new() -> GroupTree { GroupTree { places: [Place { path: proof_only([]) }] } }

// Adds a group inside the one whose path ends at `outer`, and returns where its own ends.
pub fn GroupTree.add(edit self, outer: Size, prefix: [Segment], line: Int) -> Size {
  require outer < @places.size

  var at = outer
  for segment in prefix { at = @make_child(at, segment) }
  if @places[at].line is none { @places[at].line = line }
  at
}

fn GroupTree.make_child(edit self, at: Size, segment: Segment) -> Size {
  require at < @places.size

  parent = @places[at]
  if parent.branches.get(segment) is some(child) { return child }
  added = @places.size
  @places.push(Place {
    path: proof_only(parent.path + [segment]),
    depth: parent.depth + 1,
    last_literal: if segment is :literal(_) { parent.depth } else { parent.last_literal },
  })

  @places[at].branches[segment] = added
  added
}

// The line of the first group that keeps this path from a path parameter at position `start`.
pub fn GroupTree.keeper(self, path: [Text], start: Size) -> Int? {
  var reached: List<Size> = [root], lines = List<Int>()
  for value in path {
    reached = reached.flat_map(at => @places[at].children_for(value))
    for at in reached {
      if @places[at].last_literal >= start and @places[at].line is some(line) { lines.push(line) }
    }
  }

  lines.min()
}

// The children whose branches accept this segment of a request.
fn Place.children_for(self, value: Str) -> List<Size> {
  var children = List<Size>()
  if @branches.get(:literal(value)) is some(child) { children.push(child) }
  for kind in Kind.all {
    if @branches.get(:parameter(kind)) is some(child) and kind.accepts(value) {
      children.push(child)
    }
  }

  children
}
