// Whatever two tablets do offline is merged and judged as in the model.
import ../freshness
import ../planning
import ./helpers/tablets { Action, Step, world_after }

// These all change the first cell, and leave it first.
const drafts: List<Action> = [
  :rewrite(0, 0),
  :rewrite(0, 1),
  :rewrite(0, 2),
  :delete(0),
  :add_again(0, 0, 1),
]

type Draft = Int where 0 <= it < 5

test "offline work merges and is judged as in the model" (steps: List<Step>) {
  var world = world_after(steps)

  // Following the rerun list leaves nothing to rerun, and blocks nothing new.
  plan = planning.plan(world.real, freshness.judge(world.real))
  for at in plan.rerun { world.run_cell(1, at, "rerun") }
  world.sync(1)
  expect planning.plan(world.real, freshness.judge(world.real))
    == planning.Plan { ..plan, rerun: [] }
}

// Random steps seldom take two tablets through the same versions of one cell, so these do little
// else.
test "drafts that collide merge as in the model" (steps: List<(Bool, Draft?)>) {
  _ = world_after(steps.map(((is_first_tablet, draft)) => Step {
    is_first_tablet,
    action: draft.map(at => drafts[at]) else :sync,
    is_other_stamp: false,
  }))
}
