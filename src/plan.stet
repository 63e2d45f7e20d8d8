// Puts the steps that an endpoint requires in order.
import ./catalog { Catalog, is_unambiguous, supplies }
import ./source { Check, Group, Problem, Route, Step }

// The ids of the steps that run before a handler, in order.
pub type Plan = List<Size>

// Whether the value is there, from its one origin, once the plan's first `count` steps have run.
spec fn is_available(value: Str, route: Route, steps: [Step], plan: [Size], count: Int) -> Bool {
  is_unambiguous(value, route, steps)
    and (route.has_parameter(value)
      or any at, id in plan { at < count and supplies(steps, id, value, route) })
}

// No step runs outside its group, or twice, or before all that it needs has been provided.
spec fn is_in_order(plan: [Size], route: Route, steps: [Step]) -> Bool {
  every at, id in plan {
    id < steps.size
      and route.groups.has(steps[id].group)
      and (every earlier in 0..at { plan[earlier] != id })
      and every need in steps[id].needs { is_available(need, route, steps, plan, at) }
  }
}

spec fn runs(check: Check, steps: [Step], plan: [Size]) -> Bool {
  any id in plan { id < steps.size and steps[id].name == check.step }
}

// The steps are in order, the handler gets all that it needs, and no check is left out.
pub spec fn prepares(plan: [Size], route: Route, groups: [Group], steps: [Step]) -> Bool {
  is_in_order(plan, route, steps)
    and (every need in route.needs { is_available(need, route, steps, plan, plan.size) })
    and (every check in route.checks { runs(check, steps, plan) })
    and every group in route.groups {
      group < groups.size and every check in groups[group].checks { runs(check, steps, plan) }
    }
}

// The outermost group's checks come first, and the route's own last.
pub fn checks_on(route: Route, groups: [Group]) -> List<Check> {
  claim every check in route.checks { result.has(check) }
  claim every group in route.groups {
    group < groups.size and every check in groups[group].checks { result.has(check) }
  }

  var checks = List<Check>()
  for group in route.groups { checks.extend(groups[group].checks) }
  checks + route.checks
}

// Checks run as early as their needs allow, so nothing is loaded for a handler that's then refused.
pub fn plan_for(route: Route, groups: [Group], catalog: Catalog) -> Plan {
  claim if succeeds { prepares(result, route, groups, catalog.steps) }

  var done = Set<Size>()
  checks = checks_on(route, groups)
  for at, check in checks {
    invariant every seen in checks[..at] { runs(seen, catalog.steps, done.keys()) }

    schedule(catalog.step_for(check, route), edit done, route, catalog)
  }

  for at, need in route.needs {
    invariant every check in checks { runs(check, catalog.steps, done.keys()) }
    invariant every seen in route.needs[..at] {
      is_available(seen, route, catalog.steps, done.keys(), done.size)
    }

    if catalog.origin(need, route, route.handler) is :step(id) {
      schedule(id, edit done, route, catalog)
    }
  }

  done.keys()
}

// Adds the goal to `done`, whose order is the plan's, after any steps that it's still waiting for.
fn schedule(goal: Size, edit done: Set<Size>, route: Route, catalog: Catalog) {
  proved require is_in_order(done.keys(), route, catalog.steps)
  proved require goal < catalog.steps.size and route.groups.has(catalog.steps[goal].group)
  claim if succeeds {
    is_in_order(done.keys(), route, catalog.steps) and done.has(goal)
  }

  claim every id in old done { done.has(id) }

  // This is a stack, in which each step waits for the next. As a Set, it also shows up a cycle.
  var waiting = Set.of([goal])
  while not done.has(goal) {
    invariant is_in_order(done.keys(), route, catalog.steps)
    invariant every id in old done { done.has(id) }
    invariant every id in waiting {
      id < catalog.steps.size and route.groups.has(catalog.steps[id].group)
    }

    top = waiting.key_at(waiting.size - 1)
    if first_unmet(catalog.steps[top], done, route, catalog) is some(provider) {
      if waiting.position(provider) is some(start) { fail cycle(waiting.keys()[start..], catalog) }
      waiting.add(provider)
    } else {
      done.add(top)
      waiting.swap_remove(top)
    }
  }
}

// The first step that this one depends on and that isn't done yet.
fn first_unmet(step: Step, done: Set<Size>, route: Route, catalog: Catalog) -> Size? {
  claim if succeeds and result is some(id) {
    any need in step.needs { supplies(catalog.steps, id, need, route) }
  }

  claim if succeeds and result is none {
    every need in step.needs {
      is_available(need, route, catalog.steps, done.keys(), done.size)
    }
  }

  for need in step.needs {
    if catalog.origin(need, route, step.name) is :step(id) and not done.has(id) { return id }
  }

  none
}

// A cycle is told from its first step in the file, so it reads the same from whichever route.
fn cycle(ids: [Size], catalog: Catalog) -> Problem {
  first = ids.find_min_by(id => id) else panic("a cycle has at least one step")
  names = (ids[first..] + ids[..first + 1]).map(id => catalog.steps[id].name)
  message = "these steps each need what the next provides: {names.join(" -> ")}"
  Problem { line: catalog.steps[ids[first]].line, message }
}
