# Someone Who Made That Move

A mentor finder for a professional association. Mentors enter their careers, using job types that a coordinator keeps. A member picks where they are and where they hope to go, sees a map of the ways that mentors got there, and asks one for a conversation. If the mentor accepts, each sees the other's contact details until one of them finishes, which that person can undo once, within 24 hours. If there's nobody to ask, the member can wait for that move, and a place is held for them when their turn comes. Coordinators see which moves are wanted. NOTES.md has the rules, and the open questions.

## Starting it
It's written in Stet. Its tests and `stet run --watch` need Node 22.15 or later, and the scripts in test/ need Python 3.8.

    ADMIN_EMAIL=you@example.com ADMIN_PASSWORD=… stet run --watch    # http://127.0.0.1:8081

Sign in as that admin, open **Job types**, and add your own or start with the common ones. Under **People**, make someone a coordinator. Anyone can then join, with a code that's mailed to them, and become a mentor under **Your career**. With no mail settings, each mail is printed instead. The server also starts with no settings at all, but then has no admin to list the job types.

An address with an accent before the @, such as zoë@example.com, can't be used from Chromium, whose email fields refuse it when inviting, joining and signing in. The server itself would take it.

Admins can demote or disable each other, and they see the address that each person signs in with.

Anyone can choose any name, so under **People** an admin can confirm one, and cards and dialogs say whether it's confirmed. **A confirmation is only an admin's word.** The app checks nobody's identity, two people can have the same confirmed name, and an admin can be mistaken, or confirm a false name of their own.

Nobody is told who is on a waiting list, but **it can sometimes be guessed.** A mentor can guess from who asks while their only place is held, and an admin who disables an account can see the counts fall.

    stet prove --thorough && stet test --thorough --scripts    # checks all that follows

## What's proved
The proofs are about the server, and not the page. They trust Stet's store and sign-in, and say nothing of a call that panics. Several rules also rest on these things, which are only tested:
- The app reads a person's role, and whether their account is disabled, correctly.
- Accounts and waits get their ids in the order that they're made. Below, "joined first" and "older" go by those ids.
- A valid career or contact form is accepted. The proofs say only what's saved if it is.

### Mentors and searches
- **A search** (src/search.stet, src/moves.stet) for two different jobs gives just the listed mentors, other than the caller, who had the first before the second. Each is there once, by their shortest route, with their own name, career, steps and year. Their free places leave out those held for anyone else. Fewer steps rank first, then more recent moves, and then whoever joined first.
- **A career** (src/careers.stet, src/profile.stet) has 2 to 20 jobs, in order of their first years. None ends before it starts, and no type comes twice in a row. The form's check refuses a year after the present one. Working out the present year is only tested.
- **A mentor's form** (src/profile.stet) saves the number of mentees, the jobs, the introduction and the choice to be listed just as they were sent, and gives the same back.

### Requests
- **A request is saved exactly when** (src/asking.stet) the mentor is someone else, is listed, made that move, and has a place that's free or held for this member. The member must also have no open request to them, no decline from them in 30 days, and fewer than five requests in 24 hours. A place that a waiting member is due doesn't count as free.
- **Accepting, declining, withdrawing and finishing** (src/requests.stet) each save that status, and an answer saves the reply that was sent. The step that they share refuses nothing that the right person may do, even if places are held.
- **A finish is undone exactly when** (src/undoing.stet) the caller is the one who finished, under 24 hours have passed, neither account is disabled, the mentor has fewer mentees than their number, the caller hasn't undone this mentoring before, and no other request from that member to that mentor is newer, open or changed since. A member also needs a place that's free or held for them. That their undo leaves a place that has only just come due to a waiting member is only tested.
- **An undo** puts the same request back under way. It changes no message, contact details or other request, and ends no wait unless its offer had been missed. A member's undo ends nobody else's hold with that mentor. A refusal changes nothing, except that one over a held place has settled the waits first, and relies on the store to discard that. The reasons for refusing, and that an undo sends no mail of its own, are only tested.
- **A person's conversations** (src/conversations.stet) are all of their own requests and nobody else's, each with its own messages. Each has the other person's contact details exactly when it's accepted. It has a deadline for Undo exactly when the caller finished it under 24 hours ago, still has their undo, and there's been no later request. One that's under way is marked as final to finish exactly when they've used their undo, or there's been such a request. Their order, that none is repeated, and the count in the top bar are only tested.

### Waiting lists
- **Each time that places are offered** (src/offers.stet, src/fairness.stet):
  - no place is left free that a wait without a hold could have, and no wait is offered one that an older wait is due;
  - a new offer is for 72 hours, with the best-ranked mentor who has a place left for that wait. That mentor is listed, made the move, can be asked by that member, and isn't one whom the wait has tried;
  - just the waits whose offers were missed end;
  - no hold is left past its deadline, or with a mentor who is on a break or no longer has the move. Any other is kept, unless its request is no longer waiting or its mentor has too few places for their holds.
- **A member's list** (src/waiting.stet) has all of their own waits and nobody else's, each with its own hold's mentor and deadline.
- **The check on a move to wait for** passes exactly when it's between two different known jobs, and there's nobody whom the member could ask.

The rest of waiting is only tested:
- that joining uses that check and saves the wait, leaving, passing, and the number ahead;
- that places are offered whenever a change or the time frees one;
- that asking extends a hold to 14 days, that no other change cuts one short, and which holds give way to a mentee;
- **that a member is mailed about one mentor's offers at most once in 24 hours,** and then about one that's still open. It's proved only that the queue for other mail is never given an offer;
- that a wait remembers the mentors whom it has tried;
- that nobody is told who is waiting, or whom a place is held for.

### Accounts and privacy
- **No query gives away saved contact details or messages** that its caller may not see, even by a count, an order or a refusal (src/privacy.stet). That covers today's queries, and a new one has to be added there. The list of accounts is instead proved to refuse all but admins. That nothing leaks by a change, a mail or a sign-in address, and that other members can't tell who asked whom, are only tested. Nothing checks how long a reply takes.
- **The contact form** (src/contacts.stet) saves what was typed. Its check takes a blank email to mean the sign-in address, and never refuses that address. The dialogs are given the saved details, or else that address. Finding that address, and that asking or accepting never replaces saved details with it, are only tested.
- **A name is shown as confirmed** in a search, in a conversation and to its owner exactly when that name is confirmed for that account. Confirming works just for an admin who sends the account's present name (src/people.stet). Taking it back ends it, and so does any renaming, but not saving a name unchanged (src/account.stet). An invitation confirms no name but the one given. That it does confirm that one, and what People shows and sends, are only tested.
- **Disabling an account** (src/people.stet) hides that mentor, and leaves that person with no open request or wait. It touches no other mentor or request, and enabling touches none.

### Every saved change
No change that the server saves (src/rules.stet):
- gives a mentor more mentees than their number, or more mentees and held places together;
- alters another person's career, number of mentees or contact details;
- hides someone else from searches, unless an admin does it and that account is disabled;
- lets anyone but an admin confirm a name, or end a confirmation without changing the name;
- leaves a confirmation in place when the name changes;
- makes a request in another's name, to oneself, from a job to the same job, or about a move that the mentor didn't make;
- makes a request to a mentor who is on a break or full, or for a place that's held for someone else;
- gives a member a second open request to one mentor, or gives a request a false time;
- lets anyone but the mentor answer a request, or anyone but the member withdraw it;
- closes other people's request, unless an admin does it and one of their accounts is disabled;
- reopens a request, unless whoever last finished it does so within 24 hours, for their first time, and neither account is disabled;
- reopens a request if another from that member to that mentor was made or changed later, so no undo overrides a later decline or finish;
- lets a member become a mentee at the cost of another's hold with that mentor, unless the mentor does it, or the holds already didn't fit;
- names the wrong person as having finished a mentoring;
- rewrites or deletes a message, or writes any but the member's as they ask and the mentor's as they answer;
- leaves a request without its messages, or an accepted one without both people's contact details;
- begins a wait in another's name, from a job to the same job, for an unknown job, or for a member who has five;
- gives a wait another member or move;
- ends someone else's wait, unless they've missed an offer, have just been accepted for that move, or are disabled and an admin does it;
- puts a job type that isn't on the list into a career, deletes a type, or lets a member change one.

These rules would allow removing a name that's still in use, and the queries that show that person would then panic. No route does that.

They also don't cover data that another release saved. As it starts, the server checks that data for too many mentees, confirmations of other names, missing messages or contact details, and two open requests. It doesn't check the held places.

## What the compiler checks
By package.stet, only src/contacts.stet, src/conversation_mail.stet and src/rules.stet can call `Members.get`, which gives an account's address, and Stet's dialog can be drawn only through `FormDialog`, which guards what's typed in it. Only src/replies.stet can use the library that compresses replies.

By src/main.stet, only the career form's route can save a mentor's profile, only disabling can otherwise hide one, and only confirming and inviting can confirm a name.

## What's checked as it runs
The store refuses to give a job type the same name as another, or a member a second wait for one move or a second hold with one mentor, or to cut short the 24 hours after an offer's mail. It also checks the proved rules again at each change. Disabling checks that Stet's sign-in did disable the account before it hides anyone. Undoing checks that the mentor's contact details are still saved.

## What's only tested
Everything else: all that the page shows, including that a search's results and dialog are for the chosen move, the job pickers, the suggested moves, the wanted moves and the totals, retired types, the limit on suggestions, the mail, and accounts.

The tests include calls that race, lost replies, crashes and screens that are out of date. src/rules.tests breaks each rule on purpose, since one that allowed too much would still be proved. src/model.tests compares the running server with a plain list of requests, and src/waiting_model.tests with a plain waiting list. src/access.tests tries the routes as strangers would, and compares what they're sent when a phone number, a message or who is waiting differs. src/growth.tests limits the work that a member's queries do among 6,000 mentors, and the work of settling 24,000 waits. src/slow_search.tests picks moves at random on a failing connection, and src/offer_mail.tests times the mails while a mentor and the relay come and go. Each test/data_before_*.py opens the data of an earlier release.

A compressed reply's size can give away a secret in it, so only the page's files and the queries that src/replies.stet lists are compressed. The server compresses each screen that it draws, so it leaves Conversations and Your account to the browser, and logs that it has. The browser also fetches a search's waiting list by itself. src/replies.tests and test/documents.py look for secrets in whatever comes compressed.

## Finding your way
- src/ is the server. Start with state.stet, rules.stet and access.stet, and then search.stet, asking.stet, requests.stet and undoing.stet. The waiting lists are in waiting.stet, offers.stet and offer_mail.stet.
- site/src/ is the page. app.stet lists its screens.
- After changing a saved type, run `stet accept`, and commit saved/. Commit whatever `stet prove` adds to proofs/ too.

The page uses Stet's look, data table, sortable list, combobox, dialogs, menus, tabs and toasts. Stet has no part for charts, so the map, routes and timelines are drawn here. Mentors, requests and waits are cards, and not data tables, since they hold drawings, messages and offers, and their order is fixed.

## Putting it online
Stet's pages are experimental, and `stet doc KNOWN.pages` lists their known bugs.

For a hosting service, run `stet release --verify --target x86_64-linux-gnu` and then `stet deploy docker`, which adds a Dockerfile and out/backup. Ship everything in out/, and give it these settings. `stet doc DEPLOY BACKUPS` has the rest.
- HOST=0.0.0.0 serves other machines, and PORT is 8080 by default. HOSTS lists the names that people call it by, separated by commas, such as notes.example.com or a router's nas.lan or nas.fritz.box. The server refuses any other, apart from an address or a local name such as localhost.
- STET_BEHIND_PROXY=https says that a proxy in front of it handles TLS. With no proxy, as on a local network, set it to `none`. Passwords and cookies then travel unencrypted. Turn off the proxy's own compression, or the size of a reply could give away contact details.
- DATA is the folder that it saves in, which has to be on a disk that lasts. After the first start, set DATA_THERE=1, so that it won't start empty if that disk is missing. Back it up with `out/backup --from FOLDER --to NEW_FOLDER`, and never with cp.
- Once a name has been confirmed, a release from before confirmed names won't start on that data, unless you let it drop them. Its log says how.
- Likewise, a release from before waiting lists refuses data that has waits, and can't send a queued mail about an offer.
- A release from before Undo won't start on this one's data, unless you let it drop who finished each mentoring.
- A release from before the limits on Undo and offer mail refuses this one's data too, and wouldn't send a queued mail about an offer.
- ADMIN_EMAIL and ADMIN_PASSWORD add an admin. Use an address that's yours, since its mail can reset the password. If no admin can sign in, a new address adds another.
- SMTP is the mail relay's HOST:PORT, and SMTP_LOGIN is user:password@HOST if it needs a login. MAIL_FROM is the sender's address, and SITE_URL is where a mail's links lead. Any mail can go twice, if the server stops or the connection breaks just as the relay takes it.
