// Moves that mentors have made, for a member who hasn't settled on one, or whose own has no match.
import server/backend { User }
import ./access
import ./careers { Job }
import ./job_types { NamedMove }
import ./state { State }

const most_ideas = 12

pub data Idea { move: NamedMove, mentor_count: Int, fewest_steps: Int }

data Tally { mentor_count: Int = 0, fewest_steps: Int }

// Gives the commonest moves that start at `from` or end at `to`. If both are "", any move will do.
export query near(user: User, db: State, from: Text, to: Text) -> List<Idea> {
  var tallies = Map<(Text, Text), Tally>()
  for (_, mentor) in access.findable_mentors(db, user) {
    for pair, steps in moves_near(mentor.career, from, to) {
      edit tally = tallies.get_or_insert(pair, Tally { fewest_steps: steps })
      tally.mentor_count += 1
      tally.fewest_steps = min(tally.fewest_steps, steps)
    }
  }

  var ideas = tallies.map((pair, tally) => Idea {
    move: job_types.named_move(db, pair.0, pair.1),
    mentor_count: tally.mentor_count,
    fewest_steps: tally.fewest_steps,
  })

  ideas.sort_by(it => (-it.mentor_count, it.fewest_steps, it.move.from[..], it.move.to[..]))
  ideas.truncate(most_ideas)
  ideas
}

// Returns each such move in one career once, with the fewest steps that it took.
fn moves_near(jobs: [Job], from: Str, to: Str) -> Map<(Text, Text), Int> {
  is_any = from == "" and to == ""
  var found = Map<(Text, Text), Int>()
  for end, second in jobs {
    for start, first in jobs[..end] {
      is_near = is_any or first.type_id == from or second.type_id == to
      if not is_near or first.type_id == second.type_id { continue }
      edit steps = found.get_or_insert((first.type_id, second.type_id), end - start)
      steps = min(steps, end - start)
    }
  }

  found
}
