# Someone Who Made That Move

This web app helps the members of a professional association find a mentor who has already made the career change that they're considering, however many steps it took.

Mentors enter their careers, using job types that a coordinator keeps. A member picks where they are and where they hope to go, sees the ways that mentors got there, and asks one for a conversation. If the mentor accepts, each sees the other's contact details until one of them finishes the mentoring. If there's nobody to ask, the member can wait for that move, and a place is held for them when their turn comes. NOTES.md has the rules in full.

## Trying it
You need Stet and Node 22.15 or later. Start the server from this folder:

    ADMIN_EMAIL=admin@example.com ADMIN_PASSWORD=just-for-trying stet run

The first build can take a few minutes. When it prints `ready 8080`, open http://127.0.0.1:8080. The server saves its data in data/, and prints each mail in the terminal instead of sending it.

You'll play three people in turn. Each signs out from the menu at the top right.

1. **The admin lists the job types.** Sign in as `admin@example.com` with the password `just-for-trying`. Open **Job types**, press **Start with some common ones**, and sign out.
2. **Mia joins.** Press **Create an account**. Enter the email `mia@example.com`, the name `Mia` and the same password, and press **Join**. Copy the code from the terminal into **Code**, and press **Join** again.
3. **Mia becomes a mentor.** Open **Your career**. Make job 1 `Nurse` from `2010` until `2018`, and job 2 `Teacher` from `2018`. Press **Save**, and sign out.
4. **Ann finds her.** Join as `ann@example.com`, with the name `Ann`. Open **Find**, and pick `Nurse` for **Where I am now** and `Teacher` for **Where I hope to go**. The page says "1 mentor made this move", and shows Mia.
5. **Ann asks.** Press **Ask for a conversation**, write a message, press **Send request**, and sign out.
6. **Mia accepts.** Sign in as Mia, open **Conversations**, and press **Accept** and then **Accept request**. The card now shows ann@example.com, and Ann's card under **Conversations** shows mia@example.com.

Under **People**, an admin invites people, confirms their names, disables accounts and makes someone a coordinator. Coordinators keep the job types, and see under **Wanted** which moves members are waiting for.

## What's proved and what's only tested
This command checks everything in this section. It takes about 20 minutes, and its scripts need Python 3.8.

    stet prove --thorough && stet test --thorough --scripts

These are the main proofs, and `stet prove --list-claims` lists them all. They are about the server, and not the page. They trust Stet's store and sign-in, and say nothing of a call that panics. They also rest on three things that are only tested: that roles and disabled accounts are read correctly, that ids are given out in order, and that a valid career or contact form is accepted.

### Searches and careers
It's proved that:
- A search gives just the listed mentors, other than the caller, who had the first job before the second. Each comes once, by their shortest route. Fewer steps rank first, then more recent moves, and then whoever joined first.
- A career's jobs are in order of their first years, and a mentor's form saves just what was sent.
- Nobody changes another person's career, number of mentees or contact details. No job type is deleted, and only a coordinator changes one.

Working out the present year, the suggested moves, retired types and members' suggestions are only tested.

### Requests and Undo
It's proved that:
- No change gives a mentor more mentees and held places than their number.
- A request is saved exactly when the mentor is someone else, is listed, made that move, and has a place that's free or held for this member. The member must also have no open request to them, no decline from them in 30 days, and fewer than five requests in 24 hours.
- Only the mentor answers a request, and only the member withdraws it. No message is rewritten or deleted.
- A finish is undone exactly when its finisher asks within 24 hours and hasn't undone it before, neither account is disabled, the mentor has fewer mentees than their number, and no other request from that member to that mentor is newer, open or changed since. A member also needs a place that's free or held for them, and their undo ends nobody else's hold with that mentor.
- A person's conversations are all of their own requests and nobody else's. Each has the other person's contact details exactly when it's accepted.

It's only tested that a member's undo leaves a place that has only just come due, and that an undo which is refused over a held place saves nothing. So are the reasons given for refusals, and the order of conversations.

### Waiting lists
It's proved that:
- Each time that places are offered, none is left free that a wait without a hold could have, and no wait gets one that an older wait is due. A new offer is for 72 hours, with the best-ranked mentor who has a place for that wait. No hold is then left past its deadline.
- Nobody asks for a place that's held for someone else, or that a waiting member is due.
- Nobody ends another member's wait, unless that member missed an offer, was accepted for that move, or is disabled.
- A member's list has all of their own waits and nobody else's.

The rest is only tested. That includes joining, leaving and passing, the number ahead, that places are offered whenever one comes free, how long a hold lasts after asking, and which holds give way to a mentee.

### Privacy and accounts
It's proved that:
- None of today's queries gives away saved contact details or messages that its caller may not see, even by a count, an order or a refusal. Only an admin gets the list of accounts.
- Only an admin confirms a name. Searches and conversations show it as confirmed exactly when it is, and any renaming ends that.
- Disabling an account hides that mentor and leaves that person with no open request or wait. It touches no other mentor or request.

It's only tested that nothing leaks by a change, a mail, a sign-in address or a compressed reply's size, and that nobody is told who asked whom or who is waiting.

### Everything else
All that the page shows is only tested, and so are joining, signing in, the coordinators' totals and all of the mail. That includes mailing a member about one mentor's offers at most once in 24 hours.

As it runs, the store checks each change against the rules in src/rules.stet. A few are only checked there, such as that no two job types share a name. Those rules don't cover data that another release saved, which gets fewer checks as the server starts, and none on its held places.

The tests include calls that race, lost replies, crashes, a stranger's calls, 6,000 mentors and the data of earlier releases. They break each of the store's rules on purpose, and compare the running server with two plain models.

## Known limits
Accounts:
- A confirmed name is only an admin's word. The app checks nobody's identity, two people can have the same confirmed name, and an admin can confirm a false name of their own.
- Admins can demote or disable each other, and they see the address that each person signs in with.
- An invitation still works after its sender is disabled or demoted, even one for an admin. Withdraw it under **People**.
- ADMIN_EMAIL isn't checked as an invitation's address is.
- An address with an accent before the @, such as zoë@example.com, can't be used from Chromium, whose email fields refuse it.

Waiting, mail and privacy:
- Who is waiting can sometimes be guessed. A mentor can guess from who asks while their only place is held, and an admin who disables an account can see the counts fall.
- A missed offer ends a wait with no mail or notice, even after an outage.
- A wait for a retired type that no career has can't be met until that type is restored.
- Any mail can go twice, if the server stops or the connection breaks just as the relay takes it.
- Nothing checks whether the time that a reply takes gives away a secret.

Jobs and the page:
- Job types can't be merged, and a mentoring never expires.
- In a career, a name typed with a doubled space needs Enter or a click.
- A move between two right-to-left names is shown backward, and an invisible mark in a mentor's name can reverse an offer's text.
- Stet's pages are experimental, and `stet doc KNOWN.pages` lists their known bugs.

## Putting it online
For a hosting service, run `stet release --verify --target x86_64-linux-gnu` and then `stet deploy docker`, which adds a Dockerfile and out/backup. Ship everything in out/, and give it these settings. `stet doc DEPLOY BACKUPS` has the rest.
- HOST=0.0.0.0 serves other machines, and PORT is 8080 by default. HOSTS lists the names that people call it by, separated by commas, such as mentors.example.com. The server refuses any other, apart from an address or a local name such as localhost.
- STET_BEHIND_PROXY=https says that a proxy in front of it handles TLS. With no proxy, as on a local network, set it to `none`. Passwords and cookies then travel unencrypted. Turn off the proxy's own compression, or the size of a reply could give away contact details.
- DATA is the folder that it saves in, which has to be on a disk that lasts. After the first start, set DATA_THERE=1, so that it won't start empty if that disk is missing. Back it up with `out/backup --from FOLDER --to NEW_FOLDER`, and never with cp.
- ADMIN_EMAIL and ADMIN_PASSWORD add an admin, without whom nobody can list the job types. Use an address that's yours, since its mail can reset the password, and don't use the example's password. If no admin can sign in, a new address adds another.
- SMTP is the mail relay's HOST:PORT, and SMTP_LOGIN is user:password@HOST if it needs a login. MAIL_FROM is the sender's address, and SITE_URL is where a mail's links lead.

This release opens the data of earlier ones, but you can't always go back. A release from before the limits on Undo and offer mail won't start on this one's data, and wouldn't send a queued mail about an offer. Still older ones also refuse data that has confirmed names, waits, or who finished each mentoring. Where a release can drop those and start, its log says how.

## Working on it
The server is in src/ and the page is in site/. AGENTS.md says where things are, and what a change has to keep.

The page uses Stet's look, data table, sortable list, combobox, dialogs, menus, tabs and toasts. Stet has no part for charts, so the map, routes and timelines are drawn here. Mentors, requests and waits are cards, and not data tables, since they hold drawings, messages and offers, and their order is fixed.
