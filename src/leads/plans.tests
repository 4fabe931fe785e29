import ./samples { noon, plan_with, share }

test "a share has to name an agent and a neighborhood of the plan" {
  expect plan_with([share("Zed", "East", 10)]).validate() fails PlanError.unknown_agent("Zed")
  expect plan_with([share("Ana", "North", 10)]).validate() fails PlanError.unknown_neighborhood(
    "North"
  )
}

test "an agent has at most one share of a neighborhood" {
  plan_with([share("Ana", "East", 10), share("Ana", "West", 10)]).validate()
  expect plan_with([share("Ana", "East", 10), share("Ana", "East", 5)])
    .validate() fails PlanError.repeated_share("Ana", "East")
}

test "a neighborhood can be sold up to 100%, whatever overlaps it" {
  plan_with([share("Ana", "East", 60), share("Ben", "East", 40), share("Cy", "West", 100)])
    .validate()
  expect plan_with([share("Ana", "East", 60), share("Ben", "East", 40.01)])
    .validate() fails PlanError.oversold("East")
}

test "prices that can't be added up are refused" {
  dear = Share { ..share("Ana", "East", 10), price: Money.units(Int.max_value()) }
  expect plan_with([dear, share("Ben", "East", 10)]).validate() fails PlanError.prices_too_large
}

test "an area is covered once by each share of each neighborhood that lists it" {
  var plan = plan_with([share("Ana", "East", 50), share("Ben", "West", 50)])
  plan.neighborhoods["West"].push("west")
  expect plan.shares_by_area()
    == Map<Text, List<Size>>.of_pairs([("east", [0]), ("middle", [0, 1]), ("west", [1])])
}

test "an earlier buyer's agent has to be a current or a former one" {
  plan = Plan { ..plan_with([]), buyers: Map.of_pairs([("Kim", "Zed")]) }
  expect plan.validate() fails PlanError.unknown_agent_of_buyer("Zed")
  expect Plan {
    ..plan,
    former_agents: ["Dee", "zed"],
  }.validate() fails PlanError.unknown_agent_of_buyer("Zed")

  // A name that's repeated, or that no buyer has, does no harm.
  Plan { ..plan, former_agents: ["Zed", "Dee", "Zed"] }.validate()
}

test "the agent of a lead that's held over has to be a current or a former one" {
  plan = Plan { ..plan_with([]), held_over: [Handover { agent: "Zed", at: noon(1) }] }
  expect plan.validate() fails PlanError.unknown_agent_of_buyer("Zed")
  Plan { ..plan, former_agents: ["Zed"] }.validate()
}

test "a former agent can't be a current one too, or have a share" {
  plan = plan_with([share("Dee", "East", 10)])
  expect Plan { ..plan, former_agents: ["Dee"] }.validate() fails PlanError.share_of_former_agent(
    "Dee",
    "East",
  )
  expect Plan {
    ..plan_with([]),
    former_agents: ["Dee", "Cy"],
  }.validate() fails PlanError.current_and_former("Cy")
}
