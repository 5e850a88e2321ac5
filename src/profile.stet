// A mentor's own career and availability. Saving these for the first time makes someone a mentor.
import calls { Edit }
import time
import server/backend { Tx, User }
import ./access
import ./careers { Career, Job, max_jobs, Year }
import ./fairness
import ./offers
import ./state { Introduction, Mentor, Places, State }

// A job as it is in the form, where its type may not have been chosen yet.
pub data JobEntry { key id: Int, type_id: Text?, since: Year, until: Year? }

pub data Profile {
  introduction: Introduction = "",
  jobs: List<JobEntry> = [],
  places: Places = 2,
  is_listed: Bool = true,
}

fn profile_of(saved: Mentor?) -> Profile {
  mentor = saved else return Profile {}
  Profile {
    introduction: mentor.introduction,
    jobs: mentor.career.map(job => JobEntry {
      id: job.entry_id,
      type_id: job.type_id,
      since: job.since,
      until: job.until,
    }),
    places: mentor.places,
    is_listed: mentor.is_listed,
  }
}

// Someone who isn't a mentor yet gets a profile with no jobs.
export query mine(user: User, db: State) -> Profile {
  claim succeeds and if db.mentors.row(user.id) is some(saved) { says_the_same(saved, result) }

  profile_of(access.own_mentor(db, user))
}

export mutation save(user: User, edit db: State, edit tx: Tx, change: Edit<Profile>) -> Profile {
  // What's saved, and what the form is given back, are just what the mentor entered.
  claim every opened: Profile {
    every entered: Profile {
      if succeeds and identical(change, Edit.of(opened, entered)) {
        db.mentors.row(user.id) is some(stored)
          and says_the_same(stored, entered)
          and says_the_same(stored, result)
      }
    }
  }

  // The store's rules need these: nobody else's profile changes, and nobody loses their turn.
  claim db.mentors.differs_only_at(old db.mentors, user.id)
  claim if succeeds {
    db.mentors.row(user.id) is some(stored)
      and (every job in stored.career { db.job_types.row(job.type_id) is not none })
      and db.mentee_count(user.id) <= stored.places
      and fairness.holds_fit(db)
      and every id: Text {
        fairness.keeps_turn((old db.waits).row(id), db.waits.row(id), tx.now)
      }
  }

  saved = profile_of(access.own_mentor(db, user))
  Profile { introduction, jobs, places, is_listed } = change.over(saved)

  mentees = db.mentee_count(user.id)
  if places < mentees {
    fail calls.invalid("You have {mentees} mentees. Finish with one before you offer fewer places.")
  }

  career = checked_career(db, jobs, saved.jobs, latest_year(tx.now))
  mentor = Mentor { introduction, career, places, is_listed }
  db.save_mentor(user.id, mentor)
  offers.settle(edit db, edit tx)
  profile_of(mentor)
}

spec fn says_the_same(mentor: Mentor, form: Profile) -> Bool {
  // A new field won't compile until it's listed here.
  Mentor { introduction, career, places, is_listed } = mentor
  places == form.places
    and is_listed == form.is_listed
    and introduction == form.introduction
    and career.size == form.jobs.size
    and every at, job in career {
      job.type_id == (form.jobs[at].type_id else "")
        and job.since == form.jobs[at].since
        and job.until == form.jobs[at].until
    }
}

// A new year begins 14 hours earlier in some places than it does in UTC.
fn latest_year(now: Moment) -> Int { time.date(now + 14h).year }

fn checked_career(db: State, entries: [JobEntry], saved: [JobEntry], this_year: Int) -> Career {
  // The career is what was entered, in that order, and has no year in the future.
  claim if succeeds { result.size == entries.size }
  claim if succeeds {
    every at, job in result {
      job.type_id == (entries[at].type_id else "")
        and job.since == entries[at].since
        and job.until == entries[at].until
    }
  }

  claim if succeeds {
    every job in result {
      job.since <= this_year and (job.until else job.since) <= this_year
    }
  }

  claim if succeeds {
    every job in result { db.job_types.row(job.type_id) is not none }
  }

  jobs = entries.map(entry => Job {
    entry_id: entry.id,
    type_id: entry.type_id else "",
    since: entry.since,
    until: entry.until,
  })

  for at, job in jobs {
    if type_problem(db, job.type_id, saved) is some(problem) { refuse_job(at, problem) }
    if (job.until else job.since) > this_year { refuse_job(at, "has a year that's still to come.") }
    if careers.problem_at(jobs, at) is some(problem) { refuse_job(at, problem) }
  }

  if Set.of(jobs.map(job => job.entry_id)).size < jobs.size {
    fail calls.invalid("The same job was sent twice. Reload the page and try again.")
  }

  Career.of(jobs) else fail calls.invalid("A career needs from 2 to {max_jobs} jobs.")
}

// A retired type may stay in a career that already has it.
fn type_problem(db: State, type_id: Str, saved: [JobEntry]) -> Text? {
  job_type = db.job_types.get(type_id) else return "needs a job type from the list."
  if job_type.is_retired and not saved.any(entry => entry.type_id == type_id) {
    return "can't be “{job_type.name}”, which the coordinator has retired."
  }

  none
}

fn refuse_job(at: Int, problem: Str) { fail calls.invalid("Job {at + 1} {problem}") }
