fn sample() -> Tree {
  var tree = Tree.new()
  patterns: List<Pattern> = [
    [],
    [:literal("users"), :parameter(:int)],
    [:literal("users"), :literal("me")],
    [:literal("users"), :parameter(:uuid)],
    [:parameter(:text), :literal("feed")],
  ]

  for id, pattern in patterns { expect tree.add(pattern) == id }
  tree
}

test "patterns share nodes, and one that's added twice keeps its id" {
  var tree = sample()
  expect tree.add([:literal("users"), :parameter(:uuid)]) == 3
  expect tree.nodes.size == 6 and tree.patterns.size == 5
}

test "with no path parameter, patterns line up if their lengths and their literals agree" {
  tree = sample()
  expect tree.on_aligned_branches([]) == [0]
  expect tree.on_aligned_branches([:literal("users")]) == []
  expect tree.on_aligned_branches([:literal("users"), :literal("me")]) == [2, 1, 3]
  expect tree.on_aligned_branches([:literal("users"), :literal("feed")]) == [1, 3, 4]
  expect tree.on_aligned_branches([:literal("teams"), :parameter(:text)]) == [4]
  expect tree.on_aligned_branches([:parameter(:text), :parameter(:text)]) == [2, 1, 3, 4]
}

test "a path parameter lines up with any longer pattern, and is the last to be tried" {
  var tree = sample()
  expect tree.add([:parameter(:path)]) == 5
  expect tree.add([:literal("users"), :parameter(:path)]) == 6
  expect tree.on_aligned_branches([]) == [0]
  expect tree.on_aligned_branches([:literal("users")]) == [5]
  expect tree.on_aligned_branches([:literal("users"), :literal("feed")]) == [1, 3, 6, 4, 5]
  expect tree.on_aligned_branches([:literal("users"), :literal("me"), :literal("feed")]) == [6, 5]
  expect tree.on_aligned_branches([:literal("teams"), :parameter(:path)]) == [4, 5]
  expect tree.on_aligned_branches([:parameter(:path)]).sorted() == [1, 2, 3, 4, 5, 6]
}

test "a pattern's own branch leads to no other literal, and past each path parameter" {
  var tree = sample()
  expect tree.on_own_branch([]) == [0]
  expect tree.on_own_branch([:literal("users"), :parameter(:text)]) == [1, 3]
  expect tree.on_own_branch([:literal("users"), :literal("feed")]) == []

  expect tree.add([:parameter(:path)]) == 5
  expect tree.add([:literal("users"), :parameter(:path)]) == 6
  expect tree.on_own_branch([:literal("users"), :literal("me")]) == [5, 6, 2]
  expect tree.on_own_branch([:literal("users"), :parameter(:path)]) == [5, 6]
  expect tree.on_own_branch([:literal("teams"), :parameter(:text)]) == [5]
}
