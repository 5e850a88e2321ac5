// A career is a list of jobs, with the earliest first.

pub const max_jobs = 20

pub type Year = Int where 1930 <= it <= 9999, "Enter a year from 1930 on, such as 2015."

// `until` is none for a job that the mentor still has. `entry_id` tells a career's jobs apart while
// it's being edited.
pub data Job { type_id: Text, since: Year, until: Year? = none, entry_id: Int = 0 }

pub type Career = List<Job> where is_career(it)

// A search goes by the jobs' positions, and could otherwise find a move that ran backward.
pub proof fn career_is_in_order(career: Career) {
  claim every later in 0..career.size {
    every earlier in 0..later { career[earlier].since <= career[later].since }
  }
}

fn is_career(jobs: [Job]) -> Bool {
  // This doesn't use `problem_at` or `max_jobs`, so that it would notice a slip in either.
  claim result == (2 <= jobs.size <= 20 and every at in 0..jobs.size { fits_at(jobs, at) })

  if not (2 <= jobs.size <= max_jobs) { return false }
  for at in 0..jobs.size {
    if problem_at(jobs, at) is not none { return false }
  }

  true
}

spec fn fits_at(jobs: [Job], at: Int) -> Bool {
  require 0 <= at < jobs.size

  job = jobs[at]
  job.since <= (job.until else job.since)
    and (at == 0 or (jobs[at - 1].since <= job.since and jobs[at - 1].type_id != job.type_id))
}

// Says what's wrong with one job, by itself or next to the one before it.
pub fn problem_at(jobs: [Job], at: Size) -> Str? {
  require at < jobs.size
  claim (result is none) == fits_at(jobs, at)

  job = jobs[at]
  if job.until is some(until) and until < job.since { return "ends before it starts." }
  if at == 0 { return none }

  previous = jobs[at - 1]
  if job.since < previous.since {
    return "starts before the one above it. Put your jobs in order, earliest first."
  }

  if job.type_id == previous.type_id {
    return "is the same type as the one above it. Enter the two as one job."
  }

  none
}
