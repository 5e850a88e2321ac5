// A career is a list of jobs, with the earliest first.

pub const max_jobs = 20

pub type Year = Int where 1930 <= it <= 9999, "Enter a year from 1930 on, such as 2015."

// `until` is none for a job that the mentor still has. `entry_id` tells a career's jobs apart while
// it's being edited.
pub data Job { type_id: Text, since: Year, until: Year? = none, entry_id: Int = 0 }

pub type Career = List<Job> where is_career(it)

fn is_career(jobs: [Job]) -> Bool {
  if not (2 <= jobs.size <= max_jobs) { return false }
  for at in 0..jobs.size {
    if problem_at(jobs, at) is not none { return false }
  }

  true
}

// Says what's wrong with one job, by itself or next to the one before it.
pub fn problem_at(jobs: [Job], at: Size) -> Str? {
  require at < jobs.size

  job = jobs[at]
  if job.until is some(until) and until < job.since { return "ends before it starts." }
  if at == 0 { return none }

  previous = jobs[at - 1]
  if job.since < previous.since {
    return "starts before the one above it. Put your jobs in order, earliest first."
  }

  if job.type_id == previous.type_id {
    return "is the same type as the one above it. Enter the two as one job."
  }

  none
}
