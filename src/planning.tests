import ./changes { Change }
import ./samples { delete, merged, notebook_of, ran, rewrite }

fn plan_after(made: [Change]) -> Plan {
  cells = merged(notebook_of(["a = 1", "b = a", "z = 1", "c = b z"]), made)
  plan(cells, freshness.judge(cells))
}

fn run_all() -> List<Change> {
  (a, z) = (ran("0", "a = 1"), ran("2", "z = 1"))
  b = ran("1", "b = a", [("a", a)])
  [a, b, z, ran("3", "c = b z", [("b", b), ("z", z)])]
}

expect plan_after([]).rerun == [0, 1, 2, 3]
expect plan_after(run_all()) == Plan { rerun: [], blocked: Map() }
expect plan([], freshness.judge([])) == Plan { rerun: [], blocked: Map() }

test "an edit calls for rerunning its cell and those downstream, and no others" {
  expect plan_after(run_all() + [rewrite("0", "a = 1", "a = 2")]).rerun == [0, 1, 3]
  expect plan_after(run_all() + [rewrite("2", "z = 1", "z = 2")]).rerun == [2, 3]
}

test "a conflict or an undefined name blocks what's downstream, and the rest can still run" {
  conflicted = plan_after([rewrite("1", "b = 0", "b = 2")])
  expect conflicted.rerun == [0, 2]
  expect conflicted.blocked == Map.of_pairs([(1, :conflict), (3, :input_blocked("b"))])

  orphaned = plan_after([delete("0", "a = 1")])
  expect orphaned.rerun == [2]
  expect orphaned.blocked == Map.of_pairs([(1, :undefined_name("a")), (3, :input_blocked("b"))])
}
