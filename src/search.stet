// Finding the mentors who have made a move. moves.stet decides who matches, and in what order.
import server/backend { Now, User }
import ../share/stops { Stop }
import ./access
import ./account
import ./asking { Standing }
import ./job_types
import ./moves { Move }
import ./state { Mentor, State }

// `route` is the part of `career` that the move covers, which begins at the position `start`.
pub data FoundMentor {
  key id: Text,
  name: Text,
  introduction: Text,
  career: List<Stop>,
  route: List<Stop>,
  start: Int,
  steps: Int,
  year: Int,
  free_places: Int,
  standing: Standing,
}

// `from` and `to` are the ids of job types. The best match comes first.
export query mentors(user: User, db: State, now: Now, from: Text, to: Text) -> List<FoundMentor> {
  if from == to { return [] }

  candidates = access.findable_mentors(db, user)
  careers = candidates.map(((_, mentor)) => mentor.career)
  moves.matches(careers, from, to).map(found => {
    (id, mentor) = candidates[found.candidate]
    describe(db, user, now, id, mentor, found.move)
  })
}

fn describe(
  db: State,
  user: User,
  now: Moment,
  id: Str,
  mentor: Mentor,
  move: Move,
) -> FoundMentor {
  career = mentor.career.map(job => Stop {
    name: job_types.name_of(db, job.type_id),
    since: job.since,
    until: job.until,
  })

  FoundMentor {
    id,
    name: account.name_of(db, id),
    introduction: mentor.introduction,
    career,
    route: career[move.start..=move.end],
    start: move.start,
    steps: move.steps(),
    year: move.year,
    free_places: asking.free_places(db, id, mentor),
    standing: asking.standing(db, user, now, id, mentor),
  }
}
