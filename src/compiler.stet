// Compiles a parsed file into a router, and a plan for each of its routes.
import ./catalog { Catalog, have_unique_names }
import ./nesting { covers, is_as_written, lists }
import ./parser
import ./plan { Plan, all_checks, answers, plan_for, prepares, runs }
import ./router { Router }
import ./source { Check, Group, Problem, Rejected, Route, Source, Step }
import ./statement { Statement }

pub type Program {
  pub readonly router: Router,
  pub readonly groups: List<Group>,
  pub readonly steps: List<Step>,
  pub readonly plans: List<Plan>,  // One for each of the router's routes.
}
  claim are_prepared(@router.routes, @plans, @groups, @steps)
  claim have_no_provider_with_word(@steps)
  claim give_written_words(@router.routes, @plans, @groups, @steps)

spec fn are_prepared(routes: [Route], plans: [Plan], groups: [Group], steps: [Step]) -> Bool {
  plans.size == routes.size
    and have_unique_names(steps)
    and every at, plan in plans { prepares(plan, routes[at], groups, steps) }
}

spec fn have_no_provider_with_word(steps: [Step]) -> Bool {
  every step in steps { not step.takes_word or step.provides.is_empty() }
}

// A step gets a word just if it takes one, and it's one that a check on the route gives that step.
spec fn give_written_words(routes: [Route], plans: [Plan], groups: [Group], steps: [Step]) -> Bool {
  plans.size == routes.size and every at, plan in plans {
    every call in plan {
      call.step < steps.size
        and steps[call.step].takes_word == (call.word is not none)
        and (call.word is none
          or any check in all_checks(routes[at], groups) { answers(call, check, steps) })
    }
  }
}

// No route runs without a check that's written in a group around it, above or below.
spec fn skips_no_check(program: Program, statements: [Statement]) -> Bool {
  every at, route in program.router.routes {
    every line in 1..=statements.size {
      every check: Check {
        if lists(statements, line, check) and covers(statements, line, route.line) {
          at < program.plans.size and runs(check, program.steps, program.plans[at])
        }
      }
    }
  }
}

// No `check` line only looks like a guard: some route is written inside its group.
spec fn has_no_idle_check(routes: [Route], statements: [Statement]) -> Bool {
  every line in 1..=statements.size {
    every check: Check {
      if lists(statements, line, check) {
        any route in routes { covers(statements, line, route.line) }
      }
    }
  }
}

// Fails with the first mistake in reading the text, or else as `compile` does.
pub fn compile_text(text: Str) -> Program {
  spec statements = statement.read_all(text)
  claim if succeeds { skips_no_check(result, statements) }
  claim if succeeds { has_no_idle_check(result.router.routes, statements) }
  claim if succeeds {
    is_as_written(
      Source {
        groups: result.groups,
        group_tree: result.router.group_tree,
        steps: result.steps,
        routes: result.router.routes,
      },
      statements,
    )
  }

  program = compile(parser.parse(text))
  prove every at, route in program.router.routes {
    every line in 1..=statements.size {
      every check: Check {
        if lists(statements, line, check) and covers(statements, line, route.line) {
          runs(check, program.steps, program.plans[at])
        }
      }
    }
  } by {
    nesting.is_in_a_group(statements, line, check, route, program.groups)
  }

  program
}

// Fails with the problems of the checks, the steps and the paths, in the order of their lines.
fn compile(file: Source) -> Program {
  claim if succeeds {
    result.router.routes == file.routes
      and identical(result.router.group_tree, file.group_tree)
      and result.groups == file.groups
      and result.steps == file.steps
  }

  claim if succeeds { are_checks_used(file) }

  var problems = idle_checks(file) + providers_with_words(file.steps)
  plans: List<Plan>? = plan_all(file) catch e {
    problems.extend(e.problems)
    none
  }

  router: Router? = Router.new(file.routes, file.group_tree) catch e {
    problems.extend(e.problems)
    none
  }

  if problems.is_empty() and plans is some(all_plans) and router is some(valid) {
    return Program { router: valid, groups: file.groups, steps: file.steps, plans: all_plans }
  }

  // A problem is reported once, though each route in a group or each check on a line may have it.
  fail Rejected { problems: Set.of(problems).keys().sorted_by(problem => problem.line) }
}

spec fn are_checks_used(file: Source) -> Bool {
  every id, group in file.groups {
    group.checks.is_empty() or any route in file.routes { route.groups.has(id) }
  }
}

// A check that covers no route is most likely meant for some, which would be left open.
fn idle_checks(file: Source) -> List<Problem> {
  claim if result.is_empty() { are_checks_used(file) }

  var with_routes = Set<Size>(), problems = List<Problem>()
  for route in file.routes {
    invariant every id in with_routes {
      any inside in file.routes { inside.groups.has(id) }
    }

    with_routes.extend(route.groups)
  }

  for id, group in file.groups {
    if with_routes.has(id) { continue }
    place = if id == 0 { "the file" } else { "its group" }
    message = "this check guards nothing, since there's no route in {place}"
    for check in group.checks { problems.push(Problem { line: check.line, message }) }
  }

  problems
}

// Only a check can give a step its word, so such a step can't be run to meet a need.
fn providers_with_words(steps: [Step]) -> List<Problem> {
  claim result.is_empty() == have_no_provider_with_word(steps)

  var problems = List<Problem>()
  for step in steps {
    if step.takes_word and not step.provides.is_empty() {
      message = "{step.name} takes a word, so it can't provide anything"
      problems.push(Problem { line: step.line, message })
    }
  }

  problems
}

fn plan_all(file: Source) -> List<Plan> {
  claim if succeeds { are_prepared(file.routes, result, file.groups, file.steps) }

  catalog = Catalog.new(file.steps)
  var plans = List<Plan>(), problems = List<Problem>()
  for route in file.routes {
    if catalog.has_step(route.handler) {
      message = "{route.handler} is a step, so it can't be a handler too"
      problems.push(Problem { line: route.line, message })
    }

    plan = plan_for(route, file.groups, catalog) catch problem {
      problems.push(problem)
      continue
    }

    plans.push(plan)
  }

  if not problems.is_empty() { fail Rejected { problems } }
  plans
}

// A step that never runs is often a check that its author declared, and forgot to apply.
pub fn Program.warnings(self) -> List<Problem> {
  var is_used = List.filled(@steps.size, false), warnings = List<Problem>()
  for plan in @plans {
    for call in plan { is_used[call.step] = true }
  }

  for id, step in @steps {
    if is_used[id] { continue }
    message = "{step.name} never runs, since no route checks it or needs what it provides"
    warnings.push(Problem { line: step.line, message })
  }

  warnings
}
