// Lemmas for parser.stet. They name each group by its id, and tie that to nesting.stet's rules.
part of parser

// Groups are numbered in the order that they open, so this is the latest one's id.
spec fn opened(statements: [Statement], line: Int) -> Int {
  claim result >= 0
  decreases max(line, 0)

  if line <= 0 or line > statements.size { return 0 }
  opened(statements, line - 1) + if statements[line - 1] is :open_group(_) { 1 } else { 0 }
}

// The id of the latest group that was opened at this level.
spec fn group_at(statements: [Statement], level: Int, line: Int) -> Int {
  claim 0 <= result <= opened(statements, line)
  decreases max(line, 0)

  if line <= 0 or line > statements.size { return 0 }
  is_new = statements[line - 1] is :open_group(_) and depth(statements, line) == level
  if is_new { opened(statements, line) } else { group_at(statements, level, line - 1) }
}

spec fn home(statements: [Statement], line: Int) -> Int {
  group_at(statements, depth(statements, line), line)
}

spec fn are_around(statements: [Statement], ids: [Size], line: Int) -> Bool {
  ids.size == depth(statements, line) + 1
    and every level, id in ids { id == group_at(statements, level, line) }
}

spec fn are_routes_placed(statements: [Statement], routes: [Route]) -> Bool {
  every route in routes {
    is_written_route(statements, route) and are_around(statements, route.groups, route.line)
  }
}

spec fn are_steps_placed(statements: [Statement], steps: [Step]) -> Bool {
  every step in steps {
    is_written_step(statements, step) and step.group == home(statements, step.line)
  }
}

spec fn are_checks_placed(statements: [Statement], count: Int, groups: [Group]) -> Bool {
  groups.size == opened(statements, count) + 1
    and (every id, group in groups {
      every check in group.checks {
        any line in 1..=count {
          lists(statements, line, check) and home(statements, line) == id
        }
      }
    })
    and every line in 1..=count {
      home(statements, line) < groups.size and every check: Check {
        if lists(statements, line, check) { groups[home(statements, line)].checks.has(check) }
      }
    }
}

// Two lines are in the same group just if nothing between them closes it.
proof fn same_group(statements: [Statement], level: Int, from: Int, other_level: Int, to: Int) {
  require 0 <= from <= to <= statements.size, is_balanced(statements, statements.size)
  require 0 <= level <= depth(statements, from), 0 <= other_level <= depth(statements, to)
  claim (group_at(statements, level, from) == group_at(statements, other_level, to))
    == (level == other_level and every line in from..=to { depth(statements, line) >= level })
  decreases to - from

  if from == to {
    levels_differ(statements, level, other_level, to)
  } else if other_level <= depth(statements, to - 1) {
    same_group(statements, level, from, other_level, to - 1)
  } else {
    opened_grows(statements, from, to - 1)
  }
}

proof fn levels_differ(statements: [Statement], a: Int, b: Int, line: Int) {
  require 0 <= line <= statements.size
  require 0 <= a <= depth(statements, line), 0 <= b <= depth(statements, line)
  claim a == b or group_at(statements, a, line) != group_at(statements, b, line)
  decreases line

  if line > 0 and max(a, b) <= depth(statements, line - 1) {
    levels_differ(statements, a, b, line - 1)
  }
}

proof fn opened_grows(statements: [Statement], from: Int, to: Int) {
  require 0 <= from <= to <= statements.size
  claim opened(statements, from) <= opened(statements, to)
  decreases to - from

  if from < to { opened_grows(statements, from, to - 1) }
}

proof fn covers_its_group(statements: [Statement], line: Int, level: Int, route_line: Int) {
  require 0 <= line <= statements.size, 0 <= route_line <= statements.size
  require is_balanced(statements, statements.size), 0 <= level <= depth(statements, route_line)
  claim (home(statements, line) == group_at(statements, level, route_line))
    == (depth(statements, line) == level and covers(statements, line, route_line))

  if line <= route_line {
    same_group(statements, depth(statements, line), line, level, route_line)
  } else {
    same_group(statements, level, route_line, depth(statements, line), line)
  }
}

proof fn steps_are_seen(statements: [Statement], route: Route, steps: [Step]) {
  require is_balanced(statements, statements.size), are_steps_placed(statements, steps)
  require 0 < route.line <= statements.size, are_around(statements, route.groups, route.line)
  claim sees_its_steps(statements, route, steps)

  prove every step in steps {
    every level, id in route.groups {
      (step.group == id)
        == (depth(statements, step.line) == level and covers(statements, step.line, route.line))
    }
  } by {
    covers_its_group(statements, step.line, level, route.line)
  }

  prove every step in steps {
    if covers(statements, step.line, route.line) {
      route.groups[depth(statements, step.line)] == step.group
    }
  }
}

proof fn checks_are_had(statements: [Statement], route: Route, groups: [Group]) {
  require is_balanced(statements, statements.size)
  require are_checks_placed(statements, statements.size, groups)
  require 0 < route.line <= statements.size, are_around(statements, route.groups, route.line)
  claim has_its_checks(statements, route, groups)

  prove every line in 1..=statements.size {
    every level, id in route.groups {
      (home(statements, line) == id)
        == (depth(statements, line) == level and covers(statements, line, route.line))
    }
  } by {
    covers_its_group(statements, line, level, route.line)
  }
}

proof fn checks_are_kept(statements: [Statement], routes: [Route], groups: [Group]) {
  require is_balanced(statements, statements.size), are_routes_placed(statements, routes)
  require are_checks_placed(statements, statements.size, groups)
  claim keeps_checks(statements, routes, groups)

  prove every line in 1..=statements.size {
    every route in routes {
      every level, id in route.groups {
        id != home(statements, line) or covers(statements, line, route.line)
      }
    }
  } by {
    covers_its_group(statements, line, level, route.line)
  }
}

spec fn joined(open: [OpenGroup]) -> [Part] { open.flat_map(group => group.prefix) }

// Each open group, with those outside it, spells out the prefix of the line that opened it.
spec fn are_prefixes_kept(statements: [Statement], count: Int, open: [OpenGroup]) -> Bool {
  every level, group in open {
    0 <= group.line <= count
      and depth(statements, group.line) == level
      and covers(statements, group.line, count)
      and joined(open[..level + 1]) == prefix_for(statements, group.line, group.line)
  }
}

// Each open place is where the whole path of the group that's open at its level ends.
spec fn are_places_kept(
  statements: [Statement],
  count: Int,
  open: [OpenPlace],
  places: [Place],
) -> Bool {
  every level, group in open {
    0 <= group.line <= count
      and depth(statements, group.line) == level
      and covers(statements, group.line, count)
      and group.place < places.size
      and places[group.place].path == group_path(statements, group.line)
  }
}

// The groups that are open at `from` stay open as far as `to`.
proof fn prefix_stays(statements: [Statement], count: Int, from: Int, to: Int) {
  require 0 <= count <= from <= to <= statements.size, covers(statements, from, to)
  claim prefix_for(statements, count, to) == prefix_for(statements, count, from)
  decreases count

  if count > 0 { prefix_stays(statements, count - 1, from, to) }
}

// Back at the depth of `from`, every group that opened since has closed.
proof fn prefix_returns(statements: [Statement], count: Int, from: Int, to: Int) {
  require 0 <= from <= count <= to <= statements.size, covers(statements, from, to)
  require depth(statements, from) == depth(statements, to)
  claim prefix_for(statements, count, to) == prefix_for(statements, from, from)
  decreases count

  if count == from {
    prefix_stays(statements, from, from, to)
  } else {
    prefix_returns(statements, count - 1, from, to)
  }
}

proof fn spells_prefix(statements: [Statement], count: Int, open: [OpenGroup]) {
  require 0 <= count < statements.size, are_prefixes_kept(statements, count, open)
  require 0 < open.size == depth(statements, count) + 1
  claim match statements[count] {
    :open_group(prefix) => prefix_for(statements, count + 1, count + 1) == joined(open) + prefix
    :route(_) => prefix_for(statements, count + 1, count + 1) == joined(open)
    else => true
  }

  prefix_returns(statements, count, open[open.size - 1].line, count)
  if statements[count] is not :close_group { prefix_stays(statements, count, count, count + 1) }
}

// A group's whole path is that of the group around it, and then its own.
proof fn extends_group_path(statements: [Statement], outer_line: Int, line: Int, prefix: [Part]) {
  require 0 <= outer_line < line <= statements.size, covers(statements, outer_line, line - 1)
  require depth(statements, outer_line) == depth(statements, line - 1)
  require statements[line - 1] is :open_group(written) and written == prefix
  claim group_path(statements, line)
    == group_path(statements, outer_line) + prefix.map(part => part.segment)

  prefix_returns(statements, line - 1, outer_line, line - 1)
  prefix_stays(statements, line - 1, line - 1, line)
}
