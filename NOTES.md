# Notes

## Rules that must always hold
Who may see and do what:
- A **visitor** sees only the way to sign in or join. Anyone with a confirmed address may join.
- A **member** sees the job types, the name, introduction, career and free places of each listed
  mentor, and their own requests and waits. A **mentor** is any member who has entered a career.
- A **coordinator** also keeps the job types, and sees totals and the wanted moves, but nobody's
  requests, waits or sign-in address.
- An **admin** is a coordinator who also invites people, confirms names, gives out roles, disables
  accounts and sees everyone's sign-in address.
- Only by disabling an account can an admin hide a mentor, close other people's requests or end
  their waits, and then only that person's.
- A name is shown as confirmed only if an admin confirmed or gave exactly that name for that account,
  and it hasn't changed since. Only an admin confirms a name, even their own, or takes that back.

Privacy:
- Two people have each other's contact details just while one is the other's mentee.
- Only the two people in a request can see it. The member writes the question as they ask, and the
  mentor the reply as they answer. Neither message is ever changed or deleted.
- Nobody, even an admin, is told who is waiting or whom a place is held for. An offer shows no contact
  details, and its mail names no person or job.
- No reply that can hold contact details, messages, sign-in addresses or my waits is compressed, since
  its size would give them away.

Careers and matching:
- Only I can change my career, my number of mentees and my contact details.
- A career is in order of its years, and uses only job types from the coordinator's list.
- Only a coordinator changes that list. No type is ever deleted, and no two have the same name.
- A mentor matches only if they held the first job before the second, however many jobs lie between.
  Fewer steps come first, and then the more recent move.
- The mentors shown made the move that's chosen, and a request is saved for the move that its dialog
  shows.

Requests:
- A mentor's mentees and held places together never exceed the number that they entered.
- I ask only in my own name, and only another person who is listed, has a place for me, and made that
  move between two different jobs. I have at most one open request to each mentor.
- Only the mentor accepts or declines, and only the member withdraws.
- A closed request stays closed, unless whoever finished the mentoring undoes that within 24 hours.
  Each of the two can do so once for that mentoring, and neither can once the member has sent that
  mentor another request, whatever becomes of it. So no undo overrides a later decline or finish.

Waiting lists:
- Only I begin my waits. I have at most five, each for a different move between two different jobs.
- A wait keeps its turn until I leave it, miss an offer, am accepted for that move, or am disabled.
  Its hold ends with it.
- A wait has one hold at a time, and a member has one with each mentor.
- No other member gets a place that's held for me, or that my wait is due, by asking, by an undo or by
  an offer to a younger wait. But a hold never stops the mentor from accepting a waiting request,
  undoing their own finish, or lowering their number.
- I'm mailed about one mentor's offers at most once in any 24 hours, even if I leave and rejoin.

## Other rules that a user would notice
Accounts:
- An invitation is refused for any address that joining refuses, in the same words. The name in it is
  confirmed, also when someone is invited again. Every other name starts unconfirmed, even the first
  admin's.
- Confirming is refused if the name is no longer the one that the admin was shown. Any change to my
  name ends its confirmation, even one of case or spacing, and the form warns me.
- Mentors' cards, conversations, and the dialogs for asking and accepting say whether the other
  person's name is confirmed now. Both dialogs also show the contact details of mine that they'd get.
- My contact email is my sign-in address until I save another, and can always be that. Any other has
  to be plain ASCII, with none of `% ! / ?`.
- Disabling an account hides that mentor, closes that person's open requests, and ends their waits.
  If it's enabled again, they stay hidden until they choose to be shown.
- Escape, or a click beside a dialog, asks before it discards what I've typed there. Cancel doesn't.

Job types and careers:
- Two names of job types are the same if they differ only in case, extra spaces or invisible
  characters. Any other space counts, so Caregiver and Care giver differ. So do accents, and look-alike
  letters from another alphabet.
- A coordinator may rename a type that's in use, which renames it everywhere.
- A retired type can't be added to a career that doesn't have it. One that does may use it again. It
  can be searched for while a listed mentor has it.
- A member can have five suggestions for job types waiting for the coordinator.
- A job picker ignores extra spaces in what I type. A job with exactly that name, whatever its case,
  comes first, and Enter picks it. Then come the other names that have it, and then the jobs whose
  field does, each in the order of their names.
- A career has 2 to 20 jobs, no year in the future, and no type twice in a row. Jobs may overlap or
  leave gaps. They go by their first years, and of two with the same, the one listed first came first.
- A career that I haven't saved stays on my device until I save or discard it, even if I sign out.
  Only my account is shown it.
- A mentor states 1 to 20 mentees, and can't go below the number that they have now. One who takes a
  break is hidden from searches, keeps their mentees, and can still answer.

Searching:
- A step is one change of job type, so a direct move is one step, and a side job adds one. A move's
  year is the one in which the second job began.
- A mentor who made a move twice is shown once, by the shorter route, or else the more recent one.
- Mentors who tie are in the order that they joined or were invited. A full mentor keeps their rank.
- I never find myself, so "No mentor has made that move yet" leaves out me and anyone on a break.
- Until the chosen move's answer comes, the page says that it's searching, or can't reach the server.
  It shows no mentors, suggestions or waiting list. Refreshing the same search, even in an outage,
  leaves its results and an open dialog in place.
- The map draws the six shortest ways there. With no results, the twelve commonest moves from that
  job or to that goal are suggested.
- For two steps or more, a card says how many years the way took, from the start of the route's second
  job to the start of its last. A route is drawn across if it fits in one row, and otherwise downward.

Requests:
- I can send five requests in any 24 hours, counting those that I withdrew. After a decline, I wait
  30 days before asking that mentor again.
- A waiting request doesn't expire, and holds no place unless it took up an offer. It can be accepted
  whenever the mentor has fewer mentees than their number.
- A mentor is mailed when asked, and a member when answered. The mail has no message or contact
  details in it. No mail about a request or an offer goes to a disabled account.
- The count beside Conversations is of the requests and offers that I have yet to answer.
- Either person can finish a mentoring, which frees the place at once.

Undo:
- The dialog for finishing gives the limits on undoing, or says that it's final. A member's also warns
  that the place may be held for someone else.
- Each finish that isn't final puts Undo on its finisher's card, with the time that its 24 hours run
  out. They run while the server is down.
- An undo is refused while either account is disabled, or the mentor's mentees fill their number. A
  member's also needs a place that's free or held for them. The button stays in those cases, and every
  refusal gives its reason. A mentor's break or change of career doesn't prevent an undo.
- An undo puts the same mentoring back under way, and its card says "Resumed". It isn't one of the five
  requests a day, and sends no mail of its own. It ends that member's hold with that mentor, but no
  wait, and can bring a new offer.
- A finish from before there was Undo is final. So is finishing a mentoring that an earlier release
  resumed after a later request. Undos and offer mails from before their limits don't count toward them.

Waiting lists:
- I can join a move's waiting list only if there's nobody whom I could ask about it. "Could ask"
  ignores the five requests a day, and counts a place that's held for me. Joining again changes
  nothing, and rejoining after a wait has ended starts at the back.
- Conversations, and that move's search, show my wait, its offer, and how many are ahead of me. That's
  every older wait for the same move, even one that has an offer.
- Whenever a waiting member could ask a mentor about their move, a free place is offered and held. The
  oldest wait across all moves goes first, and gets its best-ranked mentor. A hold isn't swapped for a
  better mentor who comes later, or taken for an older wait.
- I have 72 hours to ask or pass, even if the server is down or I've used up my five requests. Either
  way, that wait is never offered that mentor again. My other waits can be, and I can still ask for a
  place of theirs that's free.
- Asking that mentor about any of their moves takes up the offer. The hold then lasts until the request
  is answered or withdrawn, or for 14 days. Being accepted ends only my wait for the move that I asked
  about.
- A hold also ends if its mentor takes a break, is disabled or no longer has that move. Holds that no
  longer fit a mentor's number end, the youngest wait's first. The member isn't mailed about either.
- An offer is mailed at once, unless a mail about that mentor's offers went in the last 24 hours, or has
  yet to go. It's then mailed when those hours are up, even after a restart, if it still awaits my
  answer. That mail gives the deadline, in UTC.
- A place that's held for someone else isn't free on a card, and no held place is in the totals. A card
  says when all the remaining places are held, and the mentor sees how many are.
- Wanted moves are listed with the most waits first, and then by the first job's name and the second's,
  whatever their case. A move's mentors are the listed ones who made it, even if they're full.
- Whatever time brings about happens within a minute, even with nobody signed in.
