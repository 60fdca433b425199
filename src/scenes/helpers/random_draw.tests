// A notebook whose cell "load" draws a random sample x, which "plot" reads.
import ../../changes { Change }
import ../../results { Stamp }
import ../../samples { add, ran }
import ../../versions { Code }
import ./teams { Team, team_with }

pub const sampling: Code = "x = # sample()"

pub fn sample(stamp: Stamp) -> Change { ran("load", sampling, stamp: stamp) }

pub fn plot_that_read(load: Change) -> Change { ran("plot", "= x", [("x", load)]) }

// "load" has drawn sample "a", and "plot" has read it.
pub fn sample_team() -> Team {
  team_with([
    add("load", none, sampling),
    add("plot", "load", "= x"),
    sample("a"),
    plot_that_read(sample("a")),
  ])
}

// Ann has pinned sample "a", so the notebook is at revision 2.
pub fn agreed_team() -> Team {
  team = sample_team()
  team.pin_as(team.ann, sample("a"))
  team
}
