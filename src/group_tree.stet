// The groups' whole paths, and which of them keeps a request from a path parameter.
//
// A group's path is added from where its outer group's ends, so deep nesting costs no more than its
// lines do. Groups don't compete as routes do, so each type has its own branch.
import ./pattern { Kind, Pattern, Segment }

pub const root: Size = 0

// The end of a path that some group's starts with. Children are positions in the tree's `places`.
pub data Place {
  path: ProofOnly<Pattern>,
  depth: Size = 0,
  last_literal: Int = -1,  // Its position in the path, or -1 if there's none.
  line: Int? = none,       // Of the first group that has just this path.
  branches: Map<Segment, Size> = Map(),
}

pub type GroupTree { pub readonly places: List<Place> }
  claim is_tree(@places)

spec fn is_tree(places: [Place]) -> Bool {
  places.size > 0
    and places[root].path.size == 0
    and (every place in places { is_measured(place) })
    and (every place in places {
      every segment, child in place.branches {
        child < places.size and places[child].path == place.path + [segment]
      }
    })
    and every id in 1..places.size {
      places[id].path.size > 0 and any parent in 0..id {
        places[parent].branches.get(places[id].path[places[id].path.size - 1]) == id
      }
    }
}

spec fn is_measured(place: Place) -> Bool {
  place.depth == place.path.size
    and -1 <= place.last_literal < place.depth
    and (place.last_literal == -1 or place.path[place.last_literal] is :literal(_))
    and every at in place.last_literal + 1..place.depth { place.path[at] is :parameter(_) }
}

// Whether `after` has the places that `before` has, with the same paths.
pub spec fn extends(after: [Place], before: [Place]) -> Bool {
  after.size >= before.size and every at in 0..before.size { after[at].path == before[at].path }
}

// The line of the group that ends at this place, if there's such a place and such a group.
pub spec fn line_at(places: [Place], at: Int) -> Int? {
  if 0 <= at < places.size { places[at].line } else { none }
}

// Whether a group with this path keeps a request from a path parameter at position `start`.
pub spec fn keeps(group: [Segment], path: [Text], start: Int) -> Bool {
  starts_with(path, group) and any at in 0..group.size { at >= start and group[at] is :literal(_) }
}

pub spec fn starts_with(path: [Text], group: [Segment]) -> Bool {
  group.size <= path.size and every at in 0..group.size { group[at].accepts(path[at]) }
}

pub fn GroupTree.new() -> GroupTree { GroupTree { places: [Place { path: proof_only([]) }] } }

// Adds a group inside the one whose path ends at `outer`, and returns where its own ends.
pub fn GroupTree.add(edit self, outer: Size, prefix: [Segment], line: Int) -> Size {
  require outer < @places.size
  claim extends(@places, old @places)
  claim result < @places.size and @places[result].path == (old @places)[outer].path + prefix
  claim @places[result].line == (line_at(old @places, result) else line)
  claim every id, place in @places { id == result or place.line == line_at(old @places, id) }

  var at = outer
  for segment in prefix {
    invariant every id, place in @places { place.line == line_at(old @places, id) }

    at = @make_child(at, segment)
  }

  if @places[at].line is none { @places[at].line = line }
  at
}

fn GroupTree.make_child(edit self, at: Size, segment: Segment) -> Size {
  require at < @places.size
  claim extends(@places, old @places)
  claim result < @places.size and @places[result].path == (old @places)[at].path + [segment]
  claim every id, place in @places { place.line == line_at(old @places, id) }

  parent = @places[at]
  if parent.branches.get(segment) is some(child) { return child }
  added = @places.size
  @places.push(Place {
    path: proof_only(parent.path + [segment]),
    depth: parent.depth + 1,
    last_literal: if segment is :literal(_) { parent.depth } else { parent.last_literal },
  })

  @places[at].branches[segment] = added
  added
}

// The line of the first group that keeps this path from a path parameter at position `start`.
pub fn GroupTree.keeper(self, path: [Text], start: Size) -> Int? {
  claim every place in @places {
    if place.line is some(line) and keeps(place.path, path, start) {
      result is some(first) and first <= line
    }
  }

  claim result is none
    or any place in @places { place.line == result and keeps(place.path, path, start) }

  var reached: List<Size> = [root], lines = List<Int>()
  for depth in 0..path.size {
    // Every group's path that fits so far is followed, since several types can accept one segment.
    invariant are_reached(@places, reached, path, depth)
    invariant every line in lines {
      any place in @places { place.line == line and keeps(place.path, path, start) }
    }

    invariant every place in @places {
      if place.line is some(line) and place.path.size <= depth and keeps(place.path, path, start) {
        lines.has(line)
      }
    }

    reached = @descend(reached, path, depth)
    prove every place in @places {
      keeps(place.path, path, start)
        == (starts_with(path, place.path) and place.last_literal >= start)
    }

    lines.extend(
      reached.filter(at => @places[at].last_literal >= start).filter_map(at => @places[at].line)
    )
  }

  lines.min()
}

// Whether `reached` has just the places that the path's first `depth` segments lead to.
spec fn are_reached(places: [Place], reached: [Size], path: [Text], depth: Int) -> Bool {
  (every at in reached {
    at < places.size and places[at].path.size == depth and starts_with(path, places[at].path)
  })
    and every id, place in places {
      if place.path.size == depth and starts_with(path, place.path) {
        any at in reached { at == id }
      }
    }
}

fn GroupTree.descend(self, reached: [Size], path: [Text], depth: Size) -> List<Size> {
  require depth < path.size
  proved require are_reached(@places, reached, path, depth)
  claim are_reached(@places, result, path, depth + 1)

  prove every id, place in @places {
    if place.path.size == depth + 1 and starts_with(path, place.path) {
      any at in reached { @places[at].branches.get(place.path[depth]) == id }
    }
  }

  reached.flat_map(at => @places[at].children_for(path[depth]))
}

// The children whose branches accept this segment of a request.
fn Place.children_for(self, value: Str) -> List<Size> {
  claim every segment, child in @branches {
    if segment.accepts(value) { result.has(child) }
  }

  claim every child in result {
    any segment, other in @branches { other == child and segment.accepts(value) }
  }

  var children = List<Size>()
  if @branches.get(:literal(value)) is some(child) { children.push(child) }
  for kind in Kind.all {
    if @branches.get(:parameter(kind)) is some(child) and kind.accepts(value) {
      children.push(child)
    }
  }

  children
}
