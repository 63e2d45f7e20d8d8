// Lemmas for plan.stet.
part of plan

proof fn has_chain(chain: Chain, goal: Int, id: Int, route: Route, steps: [Step]) {
  require links(chain, goal, id, route, steps)
  claim leads_to(id, goal, route, steps)
}

proof fn starts_chain(goal: Int, route: Route, steps: [Step]) {
  claim leads_to(goal, goal, route, steps)

  has_chain(Chain { ids: [goal] }, goal, goal, route, steps)
}

proof fn extends_chain(provider: Int, user: Int, goal: Int, route: Route, steps: [Step]) {
  require leads_to(user, goal, route, steps), feeds(provider, user, route, steps)
  claim leads_to(provider, goal, route, steps)

  prove every chain: Chain {
    if links(chain, goal, user, route, steps) { leads_to(provider, goal, route, steps) }
  } by {
    has_chain(Chain { ids: chain.ids + [provider] }, goal, provider, route, steps)
  }
}
