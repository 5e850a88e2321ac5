# Notes

## Open questions for the owner
- **Who counts as a member?** Anyone who confirms an email address can join. To admit only people
  whom an admin invites, set `anyone_may_join` to false in share/joining.stet.
- **May an admin see sign-in addresses?** They do, since they have to know whose account they're
  changing. A person's contact email starts out as that address. Nothing else in anyone's contact
  details is shown to an admin, and a coordinator sees none of it.
- **When did a move happen?** We take the year in which the mentor started the second job.
- **When does someone stop being a mentee?** The brief doesn't say. Here either person can finish
  the mentoring, which frees the place.
- **How does a mentor know who is asking?** They see only a name, which its owner can change to
  anything, even another member's. So a stranger could be accepted as a colleague, and get their
  contact details. The alternative is that only an admin sets names, or that a request shows the
  member's confirmed address.
- **Should replies be compressed?** They are, as a search that finds 1,000 mentors is 900 KB. But
  someone who has asked a mentor, and can also watch that mentor's network, could test guesses at a
  mentee's phone number: a right guess, saved as their own name, makes the reply a few bytes
  shorter. To rule that out, remove `compression.Gzipped()` from src/main.stet.
- **May a coordinator rename a type that's in use?** They may, to anything, and it changes what every
  career with that job says. The alternative is to allow only retiring it.
- **Does a side job count as a step?** It does, since jobs go by their first years. Someone who
  freelanced for a year while teaching, and later left teaching for design, took two steps.
- **Should requests expire, or be erased?** One waits until it's answered or withdrawn, and its
  messages are kept for good, even once an account is disabled.

## Rules that must always hold
Who may see and do what:
- A **visitor** sees only the way to sign in or join.
- A **member** sees the job types, and the name, introduction, career and free places of each listed
  mentor. They ask mentors for a conversation, and see their own requests.
- A **mentor** is any member who has entered a career. They answer the requests made to them.
- A **coordinator** also keeps the job types, and sees totals, but nobody's requests.
- An **admin** is a coordinator who also invites people, gives out roles and disables accounts.

Matching:
- A mentor matches only if they held the first job before the second, however many jobs lie between.
- Mentors who took fewer steps come first. Among those, the more recent move comes first.
- A mentor can be asked only about a move that they made, between two different jobs.

Privacy:
- My contact details are shown to another person only while one of us has accepted the other as a
  mentee.
- Only the two people in a request can see it, or read what they wrote to each other.

Requests:
- No mentor ever has more mentees than the number that they stated.
- Nobody asks in my name, and I can't ask myself.
- Only the mentor accepts or declines, and only the member withdraws. A closed request stays closed.
- I have at most one open request to each mentor.
- A mentor who is on a break, or has no free place, can't be asked.
- The member writes the question as they ask, and the mentor the reply as they answer. Nobody can
  change or delete either afterward.
- While a request is accepted, each of its two people has the other's contact details.

Careers:
- Only I can change my career, my number of mentees and my contact details.
- A career is in order of its years, and uses only job types from the coordinator's list.
- Only a coordinator changes that list. No type is ever deleted, and no two have the same name.

## Other rules that a user would notice
- A step is one change of job type, so a direct move is one step. The same type can't be entered
  twice in a row, since that would count as a step.
- A career has 2 to 20 jobs, and no year in the future. Jobs may overlap or leave gaps. Of two that
  start in the same year, the one that's listed first came first.
- A career that I haven't saved stays on my device until I save or discard it, even if I sign out.
  Only my account is shown it.
- A mentor who made a move twice is shown once, by the shorter route, or else the more recent one.
- Mentors who tie on both steps and year are in the order that they joined. Someone who was invited
  counts from their invitation.
- I never find myself, so "No mentor has made that move yet" leaves out me and anyone on a break.
- A mentor with no free place keeps their rank.
- A waiting request holds no place. It can still be accepted once a place is free.
- A mentor states 1 to 20 mentees, and can't go below the number that they have now.
- A mentor who takes a break is hidden from searches, keeps their mentees, and can still answer.
- After a decline, I wait 30 days before asking that mentor again.
- I can send five requests in any 24 hours, counting those that I withdrew.
- My contact email can always be the address that I sign in with. Any other has to be plain ASCII,
  with none of `% ! / ?`.
- Escape, or a click beside a dialog, asks before it discards what I've typed there. Cancel doesn't.
- A mentor is mailed when asked, and a member when answered. The mail has no message or contact
  details in it.
- Two names of job types are the same if they differ only in case, spacing or invisible characters.
  Accents count, and so do look-alike letters from another alphabet.
- A retired job type can't be added to a career. It stays in those that have it, and can be searched
  for while a listed mentor has it.
- The map draws the six shortest ways there. With no results, the twelve commonest moves from that
  job or to that goal are suggested.
- A member can have five suggestions for job types waiting for the coordinator.
- Disabling an account hides that mentor, and closes all of that person's open requests. If it's
  enabled again, they stay hidden until they choose to be shown.
