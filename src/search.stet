// Finding the mentors who have made a move. moves.stet decides who matches, and in what order.
import server/backend { Now, User }
import ../share/stops { Stop }
import ./access
import ./account
import ./asking { Standing }
import ./careers { Job }
import ./job_types
import ./moves { Move }
import ./state { Mentor, State }

// `route` is the part of `career` that the move covers, which begins at the position `start`.
// `free_places` leaves out those that are held for anyone else.
pub data FoundMentor {
  key id: Text,
  name: Text,
  is_name_confirmed: Bool,
  introduction: Text,
  career: List<Stop>,
  route: List<Stop>,
  start: Int,
  steps: Int,
  year: Int,
  free_places: Int,
  standing: Standing,
}

// `from` and `to` are the ids of job types. The best match comes first.
export query mentors(user: User, db: State, now: Now, from: Text, to: Text) -> List<FoundMentor> {
  // Each result is a listed mentor other than the caller, with that mentor's own career and move.
  claim succeeds and every found in result {
    db.mentors.row(found.id) is some(saved)
      and saved.is_listed
      and found.id != user.id
      and from != to
      and moves.best_move(saved.career, from, to) is some(best)
      and shows(found, db, saved, best)
      and found.free_places == db.places_open_to(user.id, found.id)
      and found.standing == asking.standing(db, user.id, now, found.id)
  }

  // No such mentor is left out if they made the move.
  claim succeeds and every id: Text {
    if db.mentors.row(id) is some(saved)
        and saved.is_listed
        and id != user.id
        and from != to
        and moves.best_move(saved.career, from, to) is not none {
      any found in result { found.id == id }
    }
  }

  // They're in order, and nobody is listed twice.
  claim succeeds and every at in 1..result.size { ranks_before(result[at - 1], result[at]) }
  claim succeeds and every later in 0..result.size {
    every earlier in 0..later { result[earlier].id != result[later].id }
  }

  if from == to { return [] }

  candidates = access.findable_mentors(db, user)
  careers = candidates.map(((_, mentor)) => mentor.career)
  moves.matches(careers, from, to).map(found => {
    (id, mentor) = candidates[found.candidate]
    describe(db, user, now, id, mentor, found.move)
  })
}

spec fn shows(found: FoundMentor, db: State, mentor: Mentor, move: Move) -> Bool {
  db.names.row(found.id) == found.name
    and found.is_name_confirmed == (db.confirmed_names.row(found.id) == found.name)
    and found.introduction == mentor.introduction
    and shows_jobs(found.career, db, mentor.career)
    and move.end < found.career.size
    and found.route == found.career[move.start..=move.end]
    and found.start == move.start
    and found.steps == move.end - move.start
    and found.year == move.year
}

spec fn shows_jobs(stops: [Stop], db: State, jobs: [Job]) -> Bool {
  stops.size == jobs.size and every at, job in jobs {
    db.job_types.row(job.type_id)?.name == stops[at].name
      and stops[at].since == job.since
      and stops[at].until == job.until
  }
}

// Accounts get their ids in the order that they're made, which search.tests checks.
spec fn ranks_before(first: FoundMentor, second: FoundMentor) -> Bool {
  if first.steps != second.steps { return first.steps < second.steps }
  if first.year != second.year { return first.year > second.year }
  first.id < second.id
}

fn describe(
  db: State,
  user: User,
  now: Moment,
  id: Str,
  mentor: Mentor,
  move: Move,
) -> FoundMentor {
  claim result.id == id and shows(result, db, mentor, move)

  career = mentor.career.map(job => Stop {
    name: job_types.name_of(db, job.type_id),
    since: job.since,
    until: job.until,
  })

  FoundMentor {
    id,
    name: account.name_of(db, id),
    is_name_confirmed: db.is_name_confirmed(id),
    introduction: mentor.introduction,
    career,
    route: career[move.start..=move.end],
    start: move.start,
    steps: move.steps(),
    year: move.year,
    free_places: db.places_open_to(user.id, id),
    standing: asking.standing(db, user.id, now, id),
  }
}
