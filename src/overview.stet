// Totals that show a coordinator how the mentoring is going, without saying who asked whom.
import server/backend { Staff }
import ./state { State }

// Mentors who are on a break aren't counted, and nor are their free places. A held place isn't free.
pub data Totals { mentors: Int, free_places: Int, waiting: Int, under_way: Int }

export query totals(_: Staff, db: State) -> Totals {
  listed = db.mentors.all().to_list().filter(((_, mentor)) => mentor.is_listed)
  statuses = db.requests.all().map(row => row.value().status)
  Totals {
    mentors: listed.size,
    free_places: listed.sum(((id, _)) => db.free_places(id)),
    waiting: statuses.count(it => it is :waiting),
    under_way: statuses.count(it => it is :accepted),
  }
}
