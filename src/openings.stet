// The mentors who have a place to offer, for each move that's waited for.
import ./moves
import ./state { State }

// Where a mentor comes in a search for some move. A lower rank is better.
pub data Rank { steps: Int, minus_year: Int, mentor_id: Text }

pub Rank is Ordered

// None unless this mentor is listed and made this move.
pub spec fn rank_of(db: State, mentor_id: Str, move: (Text, Text)) -> Rank? {
  mentor = try db.mentors.row(mentor_id)
  best = try moves.best_move(mentor.career, move.0, move.1)
  if not mentor.is_listed { return none }
  Rank { steps: best.end - best.start, minus_year: -best.year, mentor_id }
}

// Whether these are true ranks for this move, with the best last, and leave out no mentor who has a
// free place.
pub spec fn is_ranking(ranks: [Rank], db: State, move: (Text, Text)) -> Bool {
  are_true(ranks, db, move) and has_best_last(ranks) and every mentor_id: Text {
    if rank_of(db, mentor_id, move) is some(rank) and db.room(mentor_id) > 0 { ranks.has(rank) }
  }
}

spec fn are_true(ranks: [Rank], db: State, move: (Text, Text)) -> Bool {
  every rank in ranks { rank_of(db, rank.mentor_id, move) == rank }
}

spec fn has_best_last(ranks: [Rank]) -> Bool {
  every later in 0..ranks.size {
    every earlier in 0..later { ranks[later] <= ranks[earlier] }
  }
}

// This reads each career once, however many moves are wanted.
pub fn by_move(db: State, wanted: Set<(Str, Str)>) -> Map<(Text, Text), List<Rank>> {
  claim every move: (Text, Text) {
    if wanted.has(move) { is_ranking(result.get(move) else [], db, move) }
  }

  var found = Map<(Text, Text), List<Rank>>()
  ids = db.mentors.all().keys()
  for done, mentor_id in ids {
    invariant every move: (Text, Text) {
      every rank: Rank {
        is_listed(found, move, rank)
          == (ids[..done].has(rank.mentor_id) and is_opening(db, wanted, move, rank))
      }
    }

    if db.free_places(mentor_id) > 0 { add_mentor(edit found, db, wanted, mentor_id) }
  }

  Map.of(found.keys(), move => (move, best_last(found[move])))
}

spec fn is_listed(found: Map<(Text, Text), List<Rank>>, move: (Text, Text), rank: Rank) -> Bool {
  found.get(move) is some(ranks) and ranks.has(rank)
}

spec fn is_opening(db: State, wanted: Set<(Str, Str)>, move: (Text, Text), rank: Rank) -> Bool {
  wanted.has(move) and rank_of(db, rank.mentor_id, move) == rank and db.room(rank.mentor_id) > 0
}

fn add_mentor(
  edit found: Map<(Text, Text), List<Rank>>,
  db: State,
  wanted: Set<(Str, Str)>,
  mentor_id: Str,
) {
  claim every move: (Text, Text) {
    every rank: Rank {
      is_listed(found, move, rank)
        == (is_listed(old found, move, rank)
          or (wanted.has(move) and rank_of(db, mentor_id, move) == rank))
    }
  }

  mentor = db.mentors.get(mentor_id) else return
  if not mentor.is_listed { return }
  made = moves.made_among(mentor.career, wanted)
  for (from, to) in made {
    invariant every move: (Text, Text) {
      every rank: Rank {
        is_listed(found, move, rank)
          == (is_listed(old found, move, rank)
            or (made.has(move) and not _rest.has(move) and rank_of(db, mentor_id, move) == rank))
      }
    }

    best = moves.best_move(mentor.career, from, to) else panic("the career has that move")
    found.get_or_insert((from, to), [])
      .push(Rank { steps: best.steps(), minus_year: -best.year, mentor_id })
  }
}

fn best_last(ranks: [Rank]) -> List<Rank> {
  claim has_best_last(result) and every rank: Rank { result.has(rank) == ranks.has(rank) }

  ranks.sorted().reversed()
}

// Drops the best mentors while they have no place left, so that later waits needn't try them.
pub fn drop_full(edit ranks: List<Rank>, db: State) {
  claim ranks.size <= (old ranks).size and ranks == (old ranks)[..ranks.size]
  claim every at in ranks.size..(old ranks).size { db.room((old ranks)[at].mentor_id) <= 0 }

  while ranks.last() is some(best) and db.free_places(best.mentor_id) <= 0 { _ = ranks.pop() }
}
