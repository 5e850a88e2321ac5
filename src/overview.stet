// Totals that show a coordinator how the mentoring is going, without saying who asked whom or
// who is waiting.
import fields
import server/backend { Staff }
import ./job_types
import ./labels
import ./moves
import ./state { State }

// Mentors who are on a break aren't counted, and nor are their free places. A held place isn't
// free.
pub data Totals { mentors: Int, free_places: Int, waiting: Int, under_way: Int }

export query totals(_: Staff, db: State) -> Totals {
  listed = db.mentors.all().to_list().filter(((_, mentor)) => mentor.is_listed)
  statuses = db.requests.all().map(row => row.value().status)
  Totals {
    mentors: listed.size,
    free_places: listed.sum(((id, _)) => db.free_places(id)),
    waiting: statuses.count(it => it is :waiting),
    under_way: statuses.count(it => it is :accepted),
  }
}

// `id` is made of the two job types' ids, and `from` and `to` are their names.
pub data WantedMove { key id: Text, from: Text, to: Text, waiting: Int, mentor_count: Int }

pub WantedMove is fields.Fields

export query wanted(_: Staff, db: State) -> List<WantedMove> { wanted_moves(db) }

// The most wanted move comes first, and ties go by the jobs' names.
pub fn wanted_moves(db: State) -> List<WantedMove> {
  waits = db.waits.all().values()
  waited_for = Set.of(waits.map(wait => wait.move()))
  var mentor_counts = Map.of(waits, wait => ((wait.from, wait.to), 0))
  for mentor in db.mentors.all().values() {
    if not mentor.is_listed { continue }
    for move in moves.made_among(mentor.career, waited_for) { mentor_counts[move] += 1 }
  }

  listed = mentor_counts.map((move, mentor_count) => WantedMove {
    id: "{move.0} {move.1}",
    from: job_types.name_of(db, move.0),
    to: job_types.name_of(db, move.1),
    waiting: db.waits.count_by(it => it.move, move),
    mentor_count,
  })

  listed.sorted_by(it => (-it.waiting, labels.key(it.from), labels.key(it.to)))
}
