// Finding a move in a career, and putting the mentors who made it in order.
import ./careers { Job, Year }

// `start` and `end` are the two jobs' positions in the career, and `year` is when the second began.
pub data Move { start: Size, end: Size, year: Year } where start < end

pub fn Move.steps(self) -> Int { @end - @start }

// Whether the career has the job `from` at `start`, and the job `to` later, at `end`.
spec fn is_move(jobs: [Job], from: Str, to: Str, start: Int, end: Int) -> Bool {
  0 <= start < end < jobs.size and jobs[start].type_id == from and jobs[end].type_id == to
}

// Returns the best way that this career went from one type of job to the other, if it ever did.
pub fn best_move(jobs: [Job], from: Str, to: Str) -> Move? {
  // What's found has the two jobs in the right order.
  claim if result is some(found) {
    is_move(jobs, from, to, found.start, found.end) and found.year == jobs[found.end].since
  }

  // No move is missed, and none is shorter than the one that's found, or as short and more recent.
  claim every end in 0..jobs.size {
    every start in 0..end { is_covered(result, jobs, from, to, start, end) }
  }

  var best: Move? = none
  for end in 0..jobs.size {
    for start in 0..end {
      if jobs[start].type_id != from or jobs[end].type_id != to { continue }
      move = Move { start, end, year: jobs[end].since }
      if best is some(leader) and leader.rank() <= move.rank() { continue }
      best = move
    }
  }

  best
}

// Whether `best` is at least as good as going from `start` to `end`, if that's such a move at all.
spec fn is_covered(best: Move?, jobs: [Job], from: Str, to: Str, start: Int, end: Int) -> Bool {
  if not is_move(jobs, from, to, start, end) { return true }
  found = best else return false
  steps = found.end - found.start
  steps < end - start or (steps == end - start and found.year >= jobs[end].since)
}

// A lower rank is better.
fn Move.rank(self) -> (Int, Int) { (@steps(), -@year) }

// Those of the wanted moves that this career has. Each is the types of two jobs.
pub fn made_among(jobs: [Job], wanted: Set<(Str, Str)>) -> Set<(Text, Text)> {
  claim every from: Text {
    every to: Text {
      result.has((from, to)) == (wanted.has((from, to)) and best_move(jobs, from, to) is not none)
    }
  }

  var found = Set<(Text, Text)>()
  for end in 0..jobs.size {
    invariant every move in found {
      wanted.has(move) and best_move(jobs, move.0, move.1) is not none
    }

    invariant every second in 0..end {
      every first in 0..second { is_noted(found, wanted, jobs[first], jobs[second]) }
    }

    for start in 0..end {
      invariant every move in found {
        wanted.has(move) and best_move(jobs, move.0, move.1) is not none
      }

      invariant every second in 0..end {
        every first in 0..second { is_noted(found, wanted, jobs[first], jobs[second]) }
      }

      invariant every first in 0..start { is_noted(found, wanted, jobs[first], jobs[end]) }

      move: (Str, Str) = (jobs[start].type_id, jobs[end].type_id)
      if wanted.has(move) { found.add(move) }
    }
  }

  found
}

spec fn is_noted(
  found: Set<(Text, Text)>,
  wanted: Set<(Str, Str)>,
  first: Job,
  second: Job,
) -> Bool {
  if wanted.has((first.type_id, second.type_id)) { found.has((first.type_id, second.type_id)) }
}

// `candidate` is the career's position among those that were searched.
pub data Match { candidate: Size, move: Move }

// Returns a match for each career that has the move, with the best first.
pub fn matches(careers: [List<Job>], from: Str, to: Str) -> List<Match> {
  // Each match is a career's best move.
  claim every found in result {
    found.candidate < careers.size and best_move(careers[found.candidate], from, to) == found.move
  }

  // Nobody who made the move is left out.
  claim every at in 0..careers.size {
    if best_move(careers[at], from, to) is some(move) { result.has(Match { candidate: at, move }) }
  }

  // Nobody is listed twice.
  claim every later in 0..result.size {
    every earlier in 0..later { result[earlier].candidate != result[later].candidate }
  }

  // Fewer steps come first, and then more recent moves.
  claim every at in 1..result.size { may_precede(result[at - 1].move, result[at].move) }

  // Those that tie on both stay in the order that they were given.
  claim every at in 1..result.size {
    if may_precede(result[at].move, result[at - 1].move) {
      result[at - 1].candidate < result[at].candidate
    }
  }

  var found = List<Match>()
  for candidate, jobs in careers {
    invariant every later in 0..found.size {
      every earlier in 0..later { found[earlier].candidate < found[later].candidate }
    }

    if best_move(jobs, from, to) is some(move) { found.push(Match { candidate, move }) }
  }

  found.sort_by(it => it.move.rank())
  found
}

spec fn may_precede(first: Move, second: Move) -> Bool {
  (first_steps, second_steps) = (first.end - first.start, second.end - second.start)
  first_steps < second_steps or (first_steps == second_steps and first.year >= second.year)
}
