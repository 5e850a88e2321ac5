// Each letter is a type of job, and each job starts two years after the one before.
fn career(letters: Str, first_year: Int = 2000) -> List<Job> {
  List.filled_by(letters.size, i => Job { type_id: letters[i..i + 1], since: first_year + 2 * i })
}

test "a move counts in one direction, however many steps it took" {
  expect best_move(career("axyzb"), "a", "b") == Move { start: 0, end: 4, year: 2008 }
  expect best_move(career("axyzb"), "b", "a") is none
  expect best_move(career(each("", "a", "ax", "xb")), "a", "b") is none
}

test "of two ways through one career, the shorter counts, and then the more recent" {
  expect best_move(career("abaxb"), "a", "b") == Move { start: 0, end: 1, year: 2002 }
  expect best_move(career("abab"), "a", "b") == Move { start: 2, end: 3, year: 2006 }
  expect best_move(career("baxayb"), "a", "b") == Move { start: 3, end: 5, year: 2010 }
}

test "two jobs in one year are in the order that they're listed" {
  jobs = [Job { type_id: "a", since: 2020 }, Job { type_id: "b", since: 2020 }]
  expect best_move(jobs, "a", "b") is not none and best_move(jobs, "b", "a") is none
}

test "fewer steps rank first, then more recent moves, and a full tie keeps its order" {
  careers = [
    career("axb", first_year: 2020),
    career("ab", first_year: 1990),
    career("ba"),
    career("xyab", first_year: 1990),
    career("abz", first_year: 1990),
  ]

  expect matches(careers, "a", "b").map(it => it.candidate) == [3, 1, 4, 0]
}
