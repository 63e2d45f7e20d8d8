// Finds the step that a check names, and the source of a value, as seen from one route.
import ./source { Check, Problem, Rejected, Route, Step }

// A step's id is its position in `steps`.
pub type Catalog {
  pub readonly steps: List<Step>,
  by_name: Map<Text, Size>,
  providers: Map<(Size, Text), List<Size>>,  // By the step's group and the value's name.
  first_providers: Map<Text, Size>,          // By the value's name, whatever the step's group.
}
  claim every name, id in @by_name { id < @steps.size and @steps[id].name == name }
  claim every key, ids in @providers {
    every id in ids {
      id < @steps.size and @steps[id].group == key.0 and @steps[id].provides.has(key.1)
    }
  }
  claim every id, step in @steps { is_listed(@providers, step, id) }
  claim every step in @steps {
    every value in step.provides { @first_providers.has(value) }
  }

pub type Origin = parameter | step(Size)

spec fn is_listed(providers: Map<(Size, Text), List<Size>>, step: Step, id: Int) -> Bool {
  every value in step.provides {
    providers.get((step.group, value)) is some(ids) and any listed in ids { listed == id }
  }
}

// Whether the step provides the value, and is declared in a group that the route is inside.
pub spec fn supplies(steps: [Step], id: Int, value: Str, route: Route) -> Bool {
  0 <= id < steps.size and route.groups.has(steps[id].group) and steps[id].provides.has(value)
}

// Whether the route has at most one way to get the value.
pub spec fn is_unambiguous(value: Str, route: Route, steps: [Step]) -> Bool {
  every id in 0..steps.size {
    if supplies(steps, id, value, route) {
      not route.has_parameter(value)
        and every other in 0..steps.size { other == id or not supplies(steps, other, value, route) }
    }
  }
}

pub spec fn have_unique_names(steps: [Step]) -> Bool {
  every id, step in steps {
    every earlier in 0..id { steps[earlier].name != step.name }
  }
}

// Fails if two steps have the same name, which would make them one function in the printed code.
pub fn Catalog.new(steps: [Step]) -> Catalog {
  claim if succeeds { result.steps == steps and have_unique_names(steps) }

  var by_name = Map<Text, Size>(), problems = List<Problem>()
  var providers = Map<(Size, Text), List<Size>>(), first_providers = Map<Text, Size>()
  for id, step in steps {
    if by_name.get(step.name) is some(earlier) {
      message = "there's already a step named {step.name} (line {steps[earlier].line})"
      problems.push(Problem { line: step.line, message })
    } else {
      by_name[step.name] = id
    }

    for value in step.provides {
      providers.get_or_insert((step.group, value), []).push(id)
      if not first_providers.has(value) { first_providers[value] = id }
    }
  }

  if not problems.is_empty() { fail Rejected { problems } }
  Catalog { steps, by_name, providers, first_providers }
}

pub fn Catalog.has_step(self, name: Str) -> Bool { @by_name.has(name) }

pub fn Catalog.step_for(self, check: Check, route: Route) -> Size {
  claim if succeeds {
    result < @steps.size
      and @steps[result].name == check.step
      and @steps[result].takes_word == (check.word is not none)
      and route.groups.has(@steps[result].group)
  }

  id = @by_name.get(check.step)
    else fail Problem { line: check.line, message: "there's no step named {check.step}" }

  if not route.groups.has(@steps[id].group) {
    message = "{@describe(id)} can only be used inside the group that declares it"
    fail Problem { line: check.line, message }
  }

  if @steps[id].takes_word != (check.word is not none) {
    trouble = if check.word is none {
      "takes a word in brackets, but this check gives it none"
    } else {
      "takes no word, but this check gives it one"
    }

    fail Problem { line: check.line, message: "{@describe(id)} {trouble}" }
  }

  id
}

// A value needs exactly one origin. If an inner step could hide an outer one, a check might approve
// of one `user` while the handler was given another.
pub fn Catalog.origin(self, value: Str, route: Route, needed_by: Str) -> Origin {
  claim if succeeds {
    match result {
      :parameter => route.has_parameter(value)
      :step(id) => supplies(@steps, id, value, route)
    }
  }

  claim if succeeds { is_unambiguous(value, route, @steps) }

  ids = @visible_providers(value, route)
  is_parameter = route.has_parameter(value)
  if is_parameter and ids.is_empty() { return :parameter }
  if not is_parameter and ids is [id] { return :step(id) }

  var origins = ids.map(id => @describe(id))
  if is_parameter { origins.insert(0, "the path") }
  trouble = if origins.is_empty() {
    "neither the path nor a step in the route's groups provides it"
  } else {
    "it's provided by {origins.join(" and by ")}"
  }

  fail unmet_need(value, route, needed_by, trouble)
}

// A step can't take a parameter whose name any step provides, even one that's out of reach. It may
// be trusting that step's value, such as who's signed in, and would get a word from the URL.
pub fn Catalog.origin_for_step(self, value: Str, route: Route, step: Step) -> Origin {
  origin = @origin(value, route, step.name)
  if origin is :parameter and @first_providers.get(value) is some(id) {
    trouble = "it would come from the path, although {@describe(id)} provides it"
    fail unmet_need(value, route, step.name, "{trouble}. Rename the parameter")
  }

  origin
}

fn unmet_need(value: Str, route: Route, needed_by: Str, trouble: Str) -> Problem {
  message = "in {route.title()}, {needed_by} needs {value}, but {trouble}"
  Problem { line: route.line, message }
}

fn Catalog.visible_providers(self, value: Str, route: Route) -> List<Size> {
  claim every id in result { supplies(@steps, id, value, route) }
  claim every id in 0..@steps.size {
    if supplies(@steps, id, value, route) {
      any found in result { found == id }
    }
  }

  var ids = List<Size>()
  for group in route.groups {
    if @providers.get((group, value)) is some(found) { ids.extend(found) }
  }

  ids
}

fn Catalog.describe(self, id: Size) -> Text { "{@steps[id].name} (line {@steps[id].line})" }
