// A notebook whose cells "a", "b" and "c" each read from the one above.
import server/scenarios { Reply }
import ../../changes { Change }
import ../../samples { add, ran, rewrite }
import ../../versions { Code }
import ./requests { send_from }
import ./teams { Team, team_with }

pub fn new_team() -> Team {
  team_with([add("a", none, "a = 1"), add("b", "a", "b = a"), add("c", "b", "c = b")])
}

// The uploads of running a new team's three cells, with `first` as the code of "a".
pub fn run_all(first: Code) -> List<Change> {
  a = ran("a", first)
  b = ran("b", "b = a", [("a", a)])
  [a, b, ran("c", "c = b", [("b", b)])]
}

// Each of these batches edits cell "a" in two steps, so one that's saved in part or twice shows.
pub fn edit_from_tablet(team: Team, number: Int) -> Reply {
  (draft, final) = ("a = {number} 0", "a = {number} 1")
  batch = [rewrite("a", "a = 1", draft), rewrite("a", draft, final)]
  send_from(if number == 0 { team.ann } else { team.ed }, team.path, "tablet {number}", 1, batch)
}
