import ./parser
import ./url_path

// Each of the groups' paths opens a group, and "}" closes one.
fn keeper_of(groups: [Str], request: Str, start: Size) -> Int? {
  text = groups.map(line => if line == "}" { "}" } else { "group {line} \{" }).join("\n")
  parser.parse("{text}\nGET /\{all:path} -> page").group_tree
    .keeper(url_path.segments(request), start)
}

test "a group keeps its own path and all below it, from a parameter that takes a literal" {
  groups: List<Str> = ["/a/b", "}"]
  expect keeper_of(groups, each("/a/b", "/a/%62/c/d"), each(0, 1)) == 1
  expect keeper_of(groups, "/a/b/c", 2) is none
  expect keeper_of(groups, each("/", "/a", "/a/bb", "/b/a/b"), 0) is none
}

test "a group's whole path counts, with its types" {
  groups: List<Str> = [`/{id:int}`, "/a", "}", "}", `/b/{key:uuid}`, "}", `/c/{rest:path}`, "}"]
  expect keeper_of(groups, "/7/a", 1) == 2
  expect keeper_of(groups, "/c/d/e", 0) == 7
  expect keeper_of(groups, each("/7/b", "/a", "/07/a", "/b", "/b/7", "/c"), 0) is none
  expect keeper_of(groups, "/c/d/e", 1) is none
}

test "an escaped slash misses a group's text parameter" {
  groups: List<Str> = [`/{name:text}/a`, "}", "/x%2Fz/a", "}"]
  expect keeper_of(groups, "/x%252Fy/a", 1) == 1
  expect keeper_of(groups, "/x%2Fy/a", 1) is none
  expect keeper_of(groups, "/x%2Fz/a", 1) == 3
}

test "of the groups that keep a path, the first in the file is named" {
  expect keeper_of(["/a/b", "}", "/a", "}"], "/a/b", 0) == 1
  expect keeper_of(["/a", "", "/b", "}", "}", "}", "/a", "}"], "/a/b", 0) == 1
  expect keeper_of(["/a", "", "/b", "}", "}", "}", "/a/b", "}"], "/a/b", 1) == 3
  expect keeper_of([`/{x:text}/b`, "}", "/1/b", "}", `/{x:int}/b`, "}"], "/1/b", 1) == 1
}
