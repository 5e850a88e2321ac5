# Reviews

## 2027-01-08, at 04988f3
Two small bugs, both in how the page shows text. I found none in matching, ranking, the limit on
mentees, or who is sent contact details. Four of the questions below are about Undo, and the first
two matter more than the bugs.

### What I tried
- **On the built server:** visitors, strangers and staff on other people's requests; a finish that's
  sent again after an undo and a crash; 200 rounds of four members undoing at once for one place; odd
  names and suggestions; a mail relay that refuses, defers or hangs, across a crash; a second server
  on the same data; and a data file cut short, which is refused or logged. With 300 twenty-job
  careers and nearly 3,000 waits, no call that I timed took over 20 ms.
- **On the page:** both people finishing at once, double presses, lost replies, an outage, screens
  left open past a deadline, an old draft of a career, a second person on the same browser, the
  longest texts on a phone, jobs that share a year, and random steps.

### Bugs
1. **A move between jobs with right-to-left names is shown backward.**
   - Input: a coordinator adds אחות (Nurse) and מורה (Teacher). Ann waits for the move from Nurse to
     Teacher, and then asks a mentor who made it.
   - Right: the arrow points from Nurse to Teacher. The app allows any alphabet, and a move's
     direction is what it matches on.
   - Seen in Chromium: Teacher is on the left and Nurse on the right, with → between them, so it reads
     as the opposite move. That's on the wait's card, the conversation's card and the dialog for
     asking. The drawn route on the same screen is right.
2. **A mentor's name can make an offer's deadline unreadable.**
   - Input: Ann is offered a place with a mentor whose name is "Mia" and then U+202E, an invisible
     mark that reverses text. The server accepts that name.
   - Right: Ann can read her deadline, since missing it ends her wait. Someone else's name shouldn't
     change the app's own words.
   - Seen in Chromium: "A place with Mia.dne lliw tiaw ruoy ro ,MA 00:9 ,7202 ,4 raM yb ssap ro ksA
     .uoy rof dleh si".

### For the owner to decide
I saw each of these. The written rules allow them, but they could hurt someone. Mia is a mentor, and
Ann is her mentee.

1. **Whoever finishes first can keep reading the other's contact details.** Ann finishes. Each day she
   undoes that, reads Mia's present details, and finishes again, which gives her another 24 hours. I
   did so for five days. She also gets a number that Mia saved after the finish, and a break doesn't
   stop her. Mia isn't mailed, her card still says "Finished", and her own Finish is refused, as
   "already finished". It ends only if Mia catches it under way, keeps all her places filled for 24
   hours, or has an account disabled. Should the other person be able to make a finish final?
2. **An undo overrides a later no** (NOTES.md's second question). Ann finishes, and asks again. Mia
   declines, or accepts and then finishes it herself. Either way, Ann undoes the first finish, is
   Mia's mentee again, and has her details. The dialog for declining had told Mia "Your contact
   details stay hidden". It also works after disabling and enabling Mia has closed the second request.
3. **An undo can cost a waiting member their place to a younger wait** (NOTES.md's first question).
   Mia has one place, and Bob and then Cy wait. Ann finishes, and Bob is offered the place and asks.
   Ann undoes, and finishes again. The place is now held for Cy, since Bob has "taken up" Mia's offer.
   Bob's request is still waiting, and he isn't told.
4. **A mentee can flood a waiting member's inbox** (the same question). With Bob waiting, Ann finished
   and undid 50 times, and he was sent 50 mails within seconds, each about a place that was gone.
5. **A wait for a retired job type can't be met if no career has that type.** Bob waits for Lawyer →
   Doctor, and Doctor is retired. No mentor can add it, but his wait stays, and others can still
   join. Neither his list nor the wanted moves say that it's retired.
6. **An outage of over 72 hours ends every wait that had an open offer,** though its member couldn't
   answer. NOTES.md gives that rule.
7. **zoë@example.com can't be invited from Chromium,** as README.md says.

## 2027-01-08, at b8035f2
A second review of the same code, which looked where the first didn't. It found four bugs, all in
searching and in the names of job types. None loses data or shows anyone's contact details. The first
review's bugs and questions are still open.

### What I tried
- **Accounts, on the built server:** joining, inviting and resetting for an address that's taken,
  invited or disabled; restarting with another ADMIN_EMAIL or SITE_URL; two admins demoting or
  disabling each other at once; disabling someone as they save a career or join a list; and
  withdrawing an invitation as it's taken up.
- **The rest of the server:** the order of 1,200 waits that were begun in quick succession; a relay
  that defers or refuses some addresses among good ones; and a search that finds 550 twenty-job
  careers, which took 18 ms.
- **In Chromium:** the job pickers, a slow or lost connection during a search, one career edited on
  two devices, dragging jobs, odd years, a session that ends under an open dialog, Back after signing
  out, a demotion while People is open, and five languages and time zones.
- **Not tried:** `stet deploy docker` and out/backup, which need a tool that this toolchain lacks.

### Bugs
In each, Mia was a Nurse, then a Teacher and then a Lawyer, and has a free place.

1. **Until a search is answered, the page gives the last search's answer as this one's.**
   - Input: Ann opens Find, and picks Nurse and then Teacher, on a connection that takes 3 seconds.
   - Right: Mia, or no answer until there is one. By SPEC.md she matches.
   - Seen in Chromium: "No mentor has made that move yet." for those 3 seconds, with only a thin
     loading line at the top of the window. It's there briefly even with no delay. Offline it stays,
     with a notice that the page couldn't be brought up to date. A scene shows it too, with
     `tab.set_network(:offline)` before the second pick.
   - A request can be saved for a move other than the one in its dialog. From Nurse → Teacher, Ann
     changes her goal to Lawyer, and asks Mia before the answer comes. The dialog says
     "Nurse → Teacher", and the request is saved as Nurse → Lawyer.
   - With the server down, swapping to Teacher → Nurse shows "1 mentor made this move" and Mia,
     who went the other way.
2. **Typing a job's exact name in a search can pick a different job.**
   - Input: a coordinator adds Dental nurse and Head teacher to the common types. Ann types "Nurse"
     and Enter, and then "Teacher" and Enter.
   - Right: Nurse → Teacher, which finds Mia. In the career form, the same keys do pick Nurse.
   - Seen: the fields become Dental nurse and Head teacher. She's told "No mentor has made that move
     yet", and is offered the waiting list for that move.
3. **A space after a job's name finds no job.**
   - Input: type "Nurse " in a search, or "Pharmacist " in a career. A phone's keyboard commonly adds
     that space when it completes a word.
   - Right: that job is offered. By NOTES.md, names that differ only in spacing are the same.
   - Seen: no options, so the job seems not to be on the list. The search's field empties when it's
     left, and the career is refused with "Choose one of the options."
4. **Two job types can differ only in spacing.**
   - Input: a coordinator adds "Nurse/Midwife" and then "Nurse / Midwife".
   - Right: the second is refused, by the same rule in NOTES.md. Two types split that job's mentors
     between two searches, and can't be merged or deleted.
   - Seen: both are added, and so are "Caregiver" and "Care giver". If the rule means only extra
     spaces, it's NOTES.md that's wrong.

### For the owner to decide
I saw each of these too.

1. **Anyone who joins can flood the inboxes of waiting members,** with no mentoring or Undo. They enter
   a career with a wanted move and 20 places, and turn "Show me in searches" on and off. I did that 50
   times in under a second, and each of 12 waiting members was sent 50 mails about a place that was
   gone. So a limit on undoing wouldn't settle the first review's fourth question.
2. **A missed offer ends a wait without a trace.** Bob misses the one mail about his offer. After 72
   hours he isn't mailed, and Conversations says only "You haven't asked anyone for a conversation
   yet." Nothing tells him that he had an offer, or has lost his turn.
3. **A retired type can be added again to a career that has it.** Once Nurse is retired, Mia adds it as
   a new fourth job, and is then found for Lawyer → Nurse. NOTES.md says that a retired type can't be
   added, but also that it stays in careers that have it.
4. **An invitation outlives the admin who sent it.** Eve invites a second address of her own as an
   admin, and is then disabled. That link still works. People lists the invitation, but not who sent it.
