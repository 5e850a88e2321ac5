# Notes

## Open questions for the owner
- **Can a mentoring be undone if the last release resumed it after a later request?** For now it can't,
  even if it's finished after that request, since resuming may have overridden a decline. Its dialog
  says that finishing is final.

## Rules that must always hold
Who may see and do what:
- A **visitor** sees only the way to sign in or join. Anyone with a confirmed address may join.
- A **member** sees the job types, and the name, introduction, career and free places of each listed
  mentor. They ask mentors for a conversation, and see their own requests and waits.
- A **mentor** is any member who has entered a career. They answer the requests made to them.
- A **coordinator** also keeps the job types, and sees totals and the wanted moves, but nobody's
  requests, waits or sign-in address.
- An **admin** is a coordinator who also invites people, confirms names, gives out roles and
  disables accounts. They see everyone's sign-in address.
- Only by disabling an account can an admin hide a mentor or close other people's requests, and then
  only that person's.

Names:
- A name is shown as confirmed only if an admin confirmed or gave exactly that name for that account,
  and it hasn't changed since.
- Only an admin confirms a name, or takes that back. It may be anyone's, including their own.

Matching:
- A mentor matches only if they held the first job before the second, however many jobs lie between.
- Mentors who took fewer steps come first. Among those, the more recent move comes first.
- A mentor can be asked only about a move that they made, between two different jobs.
- The mentors shown made the move that's chosen, and a request is saved for the move that its dialog
  shows.

Privacy:
- My contact details are shown to another person only while one of us has accepted the other as a
  mentee.
- Only the two people in a request can see it, or read what they wrote to each other.
- Nobody, even an admin, is told who is waiting or whom a place is held for. An offer shows no contact
  details, and its mail names no person or job.
- No reply that can hold contact details, messages or sign-in addresses is compressed, since its size
  would give them away. Nor is my list of waits. Searches and the page's own files are.

Requests:
- A mentor's mentees and held places together never exceed the number that they entered.
- Nobody asks in my name, and I can't ask myself.
- Only the mentor accepts or declines, and only the member withdraws. A closed request stays closed,
  unless its finishing is undone.
- Only the person who finished a mentoring can undo that, and only within 24 hours.
- Each of the two can undo a given mentoring once. Undos from before that limit don't count.
- Once the member has sent that mentor another request, whatever becomes of it, neither can undo the
  earlier finish. So no member's undo overrides a mentor's later decline or finish.
- An undo changes nothing that either person wrote.
- I have at most one open request to each mentor.
- A mentor who is on a break, or has no free place, can't be asked.
- The member writes the question as they ask, and the mentor the reply as they answer. Nobody can
  change or delete either afterward.
- While a request is accepted, each of its two people has the other's contact details.

Waiting lists:
- Only I begin my waits. I have at most five, each for a different move between two different jobs.
- A wait ends only when I leave it, miss an offer, am accepted for that move, or am disabled. Its hold
  ends with it. Until then it keeps its turn.
- Nobody else can ask for a place that's held for me, or that my wait is due. Nor can another member
  take it by an undo.
- No younger wait is offered a place that mine is due.
- A wait has one hold at a time, and a member has one with each mentor.
- I'm mailed about one mentor's offers at most once in any 24 hours, even if I leave and rejoin.
- A hold never stops a mentor from accepting a waiting request, undoing their own finish, or lowering
  their number.

Careers:
- Only I can change my career, my number of mentees and my contact details.
- A career is in order of its years, and uses only job types from the coordinator's list.
- Only a coordinator changes that list. No type is ever deleted, and no two have the same name.

## Other rules that a user would notice
- A step is one change of job type, so a direct move is one step. The same type can't be entered
  twice in a row, since that would count as a step.
- A side job counts as a step, since jobs go by their first years.
- A move's year is the one in which the second job began.
- A career has 2 to 20 jobs, and no year in the future. Jobs may overlap or leave gaps. Of two that
  start in the same year, the one that's listed first came first.
- A career that I haven't saved stays on my device until I save or discard it, even if I sign out.
  Only my account is shown it.
- A mentor who made a move twice is shown once, by the shorter route, or else the more recent one.
- Mentors who tie on both steps and year are in the order that they joined. Someone who was invited
  counts from their invitation.
- I never find myself, so "No mentor has made that move yet" leaves out me and anyone on a break.
- Until the chosen move's answer comes, the page says that it's searching, or can't reach the server.
  It shows no mentors, suggestions or waiting list. Refreshing the same search, even in an outage,
  leaves its results and an open dialog in place.
- A mentor with no free place keeps their rank.
- A waiting request holds no place, unless it took up an offer. It can be accepted whenever the mentor
  has fewer mentees than their number.
- A request doesn't expire, and its messages are kept, even once an account is disabled.
- Either person can finish a mentoring, which frees the place at once.
- For 24 hours, whoever finished it has Undo on its card, and sees when that runs out. That time runs
  while the server is down. Each finish gives 24 hours of its own. A mentoring from before there was
  Undo has none, and nor has a request that was closed in any other way.
- An undo puts the same mentoring back under way, and its card says "Resumed". It isn't one of the five
  requests a day, and sends no mail of its own. A mentor's break or change of career doesn't prevent it.
- A card has no Undo once that person has used theirs, or the member has asked again. One from an old
  screen is refused, with the reason. The dialog for finishing gives those limits, or says that it's
  final.
- An undo is refused while the mentor's mentees fill their number, or while either account is disabled.
  A member's is also refused unless a place is free or held for them, and their dialog for finishing
  warns of that. The button stays, and gives the reason, which doesn't say who is waiting.
- An undo ends no wait. It ends that member's hold with that mentor, and a mentor's undo then ends any
  hold that no longer fits. Either can bring a new offer.
- The count beside Conversations is of the requests that I have yet to answer, and the offers that I
  have yet to take up or pass on.
- A mentor states 1 to 20 mentees, and can't go below the number that they have now.
- A mentor who takes a break is hidden from searches, keeps their mentees, and can still answer.
- After a decline, I wait 30 days before asking that mentor again.
- I can send five requests in any 24 hours, counting those that I withdrew.
- I can join a move's waiting list only if there's nobody whom I could ask about it. "Could ask"
  ignores the five requests a day, and counts a place that's held for me. Joining again changes
  nothing, and rejoining after a wait has ended starts at the back.
- Conversations, and that move's search, show my wait, its offer, and how many are ahead of me. That's
  every older wait for the same move, even one that has an offer.
- Whenever a waiting member could ask a mentor about their move, a free place is offered and held. The
  oldest wait across all moves goes first, and gets its best-ranked mentor. A hold isn't swapped for a
  better mentor who comes later, or taken for an older wait.
- An offer is mailed at once, unless a mail about that mentor's offers went in the last 24 hours, or has
  yet to go. It's then mailed when those hours are up, even after a restart, if it still awaits my
  answer. That mail gives the deadline, in UTC. Mails from before this limit don't count.
- I have 72 hours to ask or pass, or else my wait ends. That time runs while the server is down, and
  while I've used up my five requests.
- I may use an offer to ask about another of that mentor's moves, which takes it up. If I'm accepted,
  my wait for the move that I asked about ends, and the one that had the offer goes on.
- Once I ask, the hold lasts until the request is answered or withdrawn, or for 14 days from asking.
- A wait is never offered a mentor again once I've passed on their offer or taken it up. My other
  waits can be, and I can still ask for a place of theirs that's free.
- A place that's held for someone else isn't free on a card, and no held place is in the totals. A card
  says when all the remaining places are held, and the mentor sees how many are.
- Holds that no longer fit a mentor's number end, the youngest wait's first. A hold also ends if its
  mentor takes a break, is disabled or no longer has that move. The member isn't mailed about that.
- Whatever time brings about happens within a minute, even with nobody signed in.
- Wanted moves are listed with the most waits first, and then by the first job's name and the second's,
  whatever their case. A move's mentors are the listed ones who made it, even if they're full.
- For two steps or more, a card says how many years the way took, from the start of the route's second
  job to the start of its last.
- A route is drawn across if all of it fits in one row, and otherwise downward.
- My contact email can always be the address that I sign in with. Any other has to be plain ASCII,
  with none of `% ! / ?`.
- An invitation is refused for any address that joining refuses, in the same words.
- The name in an invitation is confirmed, also when someone is invited again. Every other name starts
  unconfirmed, including the first admin's and any from before names could be confirmed.
- Confirming is refused if the name is no longer the one that the admin was shown.
- Any change to my name ends its confirmation, even one of case or spacing, and changing it back
  doesn't restore that. The form warns me. Saving my name unchanged keeps it confirmed.
- Mentors' cards, conversations, and the dialogs for asking and accepting say whether the other
  person's name is confirmed now. An unconfirmed name blocks nothing.
- Both dialogs show the contact details of mine that the other person would get. If I've saved none,
  that's my sign-in address.
- Escape, or a click beside a dialog, asks before it discards what I've typed there. Cancel doesn't.
- A mentor is mailed when asked, and a member when answered. The mail has no message or contact
  details in it.
- Two names of job types are the same if they differ only in case, extra spaces or invisible
  characters. Any other space counts, so Caregiver and Care giver differ. So do accents, and look-alike
  letters from another alphabet.
- In a search and in a career, extra spaces in what I type are ignored. A job with exactly that name,
  whatever its case, comes first, and Enter picks it. Then come the other names that have it, and then
  the jobs whose field does, each in the order of their names.
- A coordinator may rename a type that's in use, which changes every career that has it.
- A retired job type can't be added to a career that doesn't have it. One that does keeps it, and may
  use it again. It can be searched for while a listed mentor has it.
- The map draws the six shortest ways there. With no results, the twelve commonest moves from that
  job or to that goal are suggested.
- A member can have five suggestions for job types waiting for the coordinator.
- Disabling an account hides that mentor, closes all of that person's open requests, and ends their
  waits. If it's enabled again, they stay hidden until they choose to be shown, and have no waits.
