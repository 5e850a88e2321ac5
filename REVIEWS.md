# Reviews

## 2027-01-08, at 04988f3
Two small bugs, both in how the page shows text. I found none in matching, ranking, the limit on
mentees, or who is sent contact details. Four of the questions below are about Undo, and the first
two matter more than the bugs.

### What I tried
- **On the built server:** visitors, strangers and staff on other people's requests; a finish that's
  sent again after an undo and a crash; 200 rounds of four members undoing at once for one place; odd
  names and suggestions; a mail relay that refuses, defers or hangs, across a crash; a second server
  on the same data; and a data file cut short, which is refused or logged. With 300 twenty-job
  careers and nearly 3,000 waits, no call that I timed took over 20 ms.
- **On the page:** both people finishing at once, double presses, lost replies, an outage, screens
  left open past a deadline, an old draft of a career, a second person on the same browser, the
  longest texts on a phone, jobs that share a year, and random steps.

### Bugs
1. **A move between jobs with right-to-left names is shown backward.**
   - Input: a coordinator adds אחות (Nurse) and מורה (Teacher). Ann waits for the move from Nurse to
     Teacher, and then asks a mentor who made it.
   - Right: the arrow points from Nurse to Teacher. The app allows any alphabet, and a move's
     direction is what it matches on.
   - Seen in Chromium: Teacher is on the left and Nurse on the right, with → between them, so it reads
     as the opposite move. That's on the wait's card, the conversation's card and the dialog for
     asking. The drawn route on the same screen is right.
2. **A mentor's name can make an offer's deadline unreadable.**
   - Input: Ann is offered a place with a mentor whose name is "Mia" and then U+202E, an invisible
     mark that reverses text. The server accepts that name.
   - Right: Ann can read her deadline, since missing it ends her wait. Someone else's name shouldn't
     change the app's own words.
   - Seen in Chromium: "A place with Mia.dne lliw tiaw ruoy ro ,MA 00:9 ,7202 ,4 raM yb ssap ro ksA
     .uoy rof dleh si".

### For the owner to decide
I saw each of these. The written rules allow them, but they could hurt someone. Mia is a mentor, and
Ann is her mentee.

1. **Whoever finishes first can keep reading the other's contact details.** Ann finishes. Each day she
   undoes that, reads Mia's present details, and finishes again, which gives her another 24 hours. I
   did so for five days. She also gets a number that Mia saved after the finish, and a break doesn't
   stop her. Mia isn't mailed, her card still says "Finished", and her own Finish is refused, as
   "already finished". It ends only if Mia catches it under way, keeps all her places filled for 24
   hours, or has an account disabled. Should the other person be able to make a finish final?
2. **An undo overrides a later no** (NOTES.md's second question). Ann finishes, and asks again. Mia
   declines, or accepts and then finishes it herself. Either way, Ann undoes the first finish, is
   Mia's mentee again, and has her details. The dialog for declining had told Mia "Your contact
   details stay hidden". It also works after disabling and enabling Mia has closed the second request.
3. **An undo can cost a waiting member their place to a younger wait** (NOTES.md's first question).
   Mia has one place, and Bob and then Cy wait. Ann finishes, and Bob is offered the place and asks.
   Ann undoes, and finishes again. The place is now held for Cy, since Bob has "taken up" Mia's offer.
   Bob's request is still waiting, and he isn't told.
4. **A mentee can flood a waiting member's inbox** (the same question). With Bob waiting, Ann finished
   and undid 50 times, and he was sent 50 mails within seconds, each about a place that was gone.
5. **A wait for a retired job type can't be met if no career has that type.** Bob waits for Lawyer →
   Doctor, and Doctor is retired. No mentor can add it, but his wait stays, and others can still
   join. Neither his list nor the wanted moves say that it's retired.
6. **An outage of over 72 hours ends every wait that had an open offer,** though its member couldn't
   answer. NOTES.md gives that rule.
7. **zoë@example.com can't be invited from Chromium,** as README.md says.
