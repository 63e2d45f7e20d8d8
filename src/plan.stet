// Puts the steps that an endpoint requires in order.
part proofs/plan

import ./catalog { Catalog, is_unambiguous, supplies }
import ./source { Check, Group, Problem, Route, Step, Word, with_word }

// A step's id, and the word that a check gives it. Each different word is a call of its own, or one
// check would stand in for another.
pub data Call { step: Size, word: Word? = none }

// The calls that come before a handler, in order.
pub type Plan = List<Call>

pub fn Call.title(self, steps: [Step]) -> Text { with_word(steps[@step].name, @word) }

// Whether the value is there, from its one origin, once the plan's first `count` steps have run.
spec fn is_available(value: Str, route: Route, steps: [Step], plan: [Call], count: Int) -> Bool {
  is_unambiguous(value, route, steps)
    and (route.has_parameter(value)
      or any at, call in plan { at < count and supplies(steps, call.step, value, route) })
}

// A step, unlike a handler, can only take a parameter whose name no step provides.
spec fn suits_a_step(value: Str, route: Route, steps: [Step]) -> Bool {
  not route.has_parameter(value) or every step in steps { not step.provides.has(value) }
}

// Only a step that takes a word gets one. Nor does it go without, unless it provides something,
// which the compiler rejects.
spec fn has_fitting_word(call: Call, step: Step) -> Bool {
  if call.word is none { not step.takes_word or step.provides.size > 0 } else { step.takes_word }
}

// No step runs outside its group, or twice with the same word or none, or before all that it needs
// has been provided.
spec fn is_in_order(plan: [Call], route: Route, steps: [Step]) -> Bool {
  every at, call in plan {
    call.step < steps.size
      and route.groups.has(steps[call.step].group)
      and has_fitting_word(call, steps[call.step])
      and (every earlier in 0..at { plan[earlier] != call })
      and every need in steps[call.step].needs {
        is_available(need, route, steps, plan, at) and suits_a_step(need, route, steps)
      }
  }
}

// The URL can't stand in for a step: no step needs a parameter whose name any step provides.
spec fn has_no_forged_value(plan: [Call], route: Route, steps: [Step]) -> Bool {
  every call in plan {
    every parameter in route.parameters {
      if call.step < steps.size and steps[call.step].needs.has(parameter.name) {
        every other in steps { not other.provides.has(parameter.name) }
      }
    }
  }
}

// Whether this is the call that the check asks for.
pub spec fn answers(call: Call, check: Check, steps: [Step]) -> Bool {
  call.step < steps.size and steps[call.step].name == check.step and call.word == check.word
}

pub spec fn runs(check: Check, steps: [Step], plan: [Call]) -> Bool {
  any call in plan { answers(call, check, steps) }
}

// Steps that each need a value from the next.
spec data Chain { ids: List<Int> }

spec fn feeds(provider: Int, user: Int, route: Route, steps: [Step]) -> Bool {
  0 <= user < steps.size
    and any need in steps[user].needs { supplies(steps, provider, need, route) }
}

spec fn links(chain: Chain, goal: Int, id: Int, route: Route, steps: [Step]) -> Bool {
  ids = chain.ids
  ids.size > 0
    and ids[0] == goal
    and ids[ids.size - 1] == id
    and every at in 1..ids.size { feeds(ids[at], ids[at - 1], route, steps) }
}

// Whether the step is the goal, or one that the goal depends on, however indirectly.
spec fn leads_to(id: Int, goal: Int, route: Route, steps: [Step]) -> Bool {
  opaque

  any chain: Chain { links(chain, goal, id, route, steps) }
}

// A step that only runs for the goal's sake gets no word.
spec fn serves(call: Call, goal: Int, route: Route, steps: [Step]) -> Bool {
  call.word is none and leads_to(call.step, goal, route, steps)
}

spec fn is_for_check(call: Call, check: Check, route: Route, steps: [Step]) -> Bool {
  answers(call, check, steps)
    or any goal, step in steps { step.name == check.step and serves(call, goal, route, steps) }
}

spec fn is_for_handler(call: Call, route: Route, steps: [Step]) -> Bool {
  any need in route.needs {
    any goal in 0..steps.size {
      supplies(steps, goal, need, route) and serves(call, goal, route, steps)
    }
  }
}

// The outermost group's checks come first, and the route's own last.
pub spec fn all_checks(route: Route, groups: [Group]) -> [Check] {
  route.groups.flat_map(id => if id < groups.size { groups[id].checks } else { [] }) + route.checks
}

spec fn has_no_spare_step(plan: [Call], checks: [Check], route: Route, steps: [Step]) -> Bool {
  every call in plan {
    is_for_handler(call, route, steps)
      or any check in checks { is_for_check(call, check, route, steps) }
  }
}

// Whether the call is required by one of the first `count` checks.
spec fn is_for_checks(
  call: Call,
  checks: [Check],
  count: Int,
  route: Route,
  steps: [Step],
) -> Bool {
  any at, check in checks { at < count and is_for_check(call, check, route, steps) }
}

// The check of this rank runs, and before it only what it and the earlier checks require.
spec fn runs_in_turn(
  rank: Int,
  plan: [Call],
  checks: [Check],
  route: Route,
  steps: [Step],
) -> Bool {
  0 <= rank < checks.size and any at, call in plan {
    answers(call, checks[rank], steps)
      and every earlier in 0..at { is_for_checks(plan[earlier], checks, rank + 1, route, steps) }
  }
}

spec fn puts_checks_first(plan: [Call], checks: [Check], route: Route, steps: [Step]) -> Bool {
  every rank in 0..checks.size { runs_in_turn(rank, plan, checks, route, steps) }
}

// puts_checks_first says this too, but of all_checks, which is put together as checks_on's list is.
// This guards against a slip that the two share, such as leaving out the route's own checks.
spec fn runs_every_check(plan: [Call], route: Route, groups: [Group], steps: [Step]) -> Bool {
  (every check in route.checks { runs(check, steps, plan) }) and every group in route.groups {
    group < groups.size and every check in groups[group].checks { runs(check, steps, plan) }
  }
}

// The steps are in order and get no forged value, the handler gets all that it needs, no check is
// left out or put off, and nothing else runs.
pub spec fn prepares(plan: [Call], route: Route, groups: [Group], steps: [Step]) -> Bool {
  is_in_order(plan, route, steps)
    and has_no_forged_value(plan, route, steps)
    and puts_checks_first(plan, all_checks(route, groups), route, steps)
    and has_no_spare_step(plan, all_checks(route, groups), route, steps)
    and (every need in route.needs { is_available(need, route, steps, plan, plan.size) })
    and runs_every_check(plan, route, groups, steps)
}

pub fn checks_on(route: Route, groups: [Group]) -> List<Check> {
  claim result == all_checks(route, groups)
  claim every group in route.groups { group < groups.size }  // all_checks would skip any other.

  var checks = List<Check>()
  for group in route.groups { checks.extend(groups[group].checks) }
  checks + route.checks
}

// Checks run as early as their needs allow, so nothing is loaded for a handler that's then refused.
pub fn plan_for(route: Route, groups: [Group], catalog: Catalog) -> Plan {
  claim if succeeds { prepares(result, route, groups, catalog.steps) }

  var done = schedule_checks(checks_on(route, groups), route, catalog)
  schedule_needs(edit done, route, catalog)
  done.into_list()
}

fn schedule_checks(checks: [Check], route: Route, catalog: Catalog) -> Set<Call> {
  spec steps = catalog.steps
  claim if succeeds {
    is_in_order(result.keys(), route, steps)
      and puts_checks_first(result.keys(), checks, route, steps)
      and every call in result {
        any check in checks { is_for_check(call, check, route, steps) }
      }
  }

  var done = Set<Call>()
  for at, check in checks {
    invariant every call in done { is_for_checks(call, checks, at, route, steps) }
    invariant every rank in 0..at { runs_in_turn(rank, done.keys(), checks, route, steps) }

    goal = Call { step: catalog.step_for(check, route), word: check.word }
    schedule(goal, edit done, route, catalog)
    prove every call in done { is_for_checks(call, checks, at + 1, route, steps) }
  }

  done
}

fn schedule_needs(edit done: Set<Call>, route: Route, catalog: Catalog) {
  spec steps = catalog.steps
  proved require is_in_order(done.keys(), route, steps)
  claim if succeeds {
    is_in_order(done.keys(), route, steps)
      and every need in route.needs { is_available(need, route, steps, done.keys(), done.size) }
  }

  claim (old done).keys().is_prefix_of(done.keys())
  claim every call in done { (old done).has(call) or is_for_handler(call, route, steps) }

  for at, need in route.needs {
    invariant is_in_order(done.keys(), route, steps)
    invariant (old done).keys().is_prefix_of(done.keys())
    invariant every call in done { (old done).has(call) or is_for_handler(call, route, steps) }
    invariant every met in route.needs[..at] {
      is_available(met, route, steps, done.keys(), done.size)
    }

    if catalog.origin(need, route, route.handler) is :step(id) {
      schedule(Call { step: id }, edit done, route, catalog)
    }
  }
}

// Adds the goal to `done`, whose order is the plan's, after any steps that it's still waiting for.
fn schedule(goal: Call, edit done: Set<Call>, route: Route, catalog: Catalog) {
  proved require is_in_order(done.keys(), route, catalog.steps)
  proved require goal.step < catalog.steps.size and route.groups.has(catalog.steps[goal.step].group)
  proved require has_fitting_word(goal, catalog.steps[goal.step])
  claim if succeeds {
    is_in_order(done.keys(), route, catalog.steps) and done.has(goal)
  }

  claim (old done).keys().is_prefix_of(done.keys())
  claim every call in done {
    (old done).has(call) or call == goal or serves(call, goal.step, route, catalog.steps)
  }

  if done.has(goal) { return }
  proof starts_chain(goal.step, route, catalog.steps)

  // This is a stack, in which each step waits for the next. As a Set, it also shows up a cycle.
  var waiting = Set.of([goal.step])
  loop {
    invariant is_in_order(done.keys(), route, catalog.steps)
    invariant (old done).keys().is_prefix_of(done.keys())
    invariant every call in done {
      (old done).has(call) or call == goal or serves(call, goal.step, route, catalog.steps)
    }

    invariant every id in waiting { leads_to(id, goal.step, route, catalog.steps) }
    invariant every id in waiting {
      id < catalog.steps.size
        and route.groups.has(catalog.steps[id].group)
        and (id == goal.step or catalog.steps[id].provides.size > 0)
    }

    top = waiting.key_at(waiting.size - 1)
    if first_unmet(catalog.steps[top], done, route, catalog) is some(provider) {
      if waiting.position(provider) is some(start) { fail cycle(waiting.keys()[start..], catalog) }
      proof extends_chain(provider, top, goal.step, route, catalog.steps)
      waiting.add(provider)
    } else if top == goal.step {
      done.add(goal)
      return
    } else {
      done.add(Call { step: top })
      waiting.swap_remove(top)
    }
  }
}

// The first step that this one depends on and that isn't done yet.
fn first_unmet(step: Step, done: Set<Call>, route: Route, catalog: Catalog) -> Size? {
  claim if succeeds and result is some(id) {
    any need in step.needs { supplies(catalog.steps, id, need, route) }
  }

  claim if succeeds and result is none {
    every need in step.needs {
      is_available(need, route, catalog.steps, done.keys(), done.size)
        and suits_a_step(need, route, catalog.steps)
    }
  }

  for need in step.needs {
    if catalog.origin_for_step(need, route, step) is :step(id) and not done.has(Call { step: id }) {
      return id
    }
  }

  none
}

// A cycle is told from its first step in the file, so it reads the same from whichever route.
fn cycle(ids: [Size], catalog: Catalog) -> Problem {
  first = ids.find_min_by(id => id) else panic("a cycle has at least one step")
  names = (ids[first..] + ids[..first + 1]).map(id => catalog.steps[id].name)
  message = "these steps each need what the next provides: {names.join(" -> ")}"
  Problem { line: catalog.steps[ids[first]].line, message }
}
