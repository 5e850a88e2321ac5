# Someone Who Made That Move

A mentor finder for a professional association. Mentors enter their careers, using job types that a coordinator keeps. A member picks where they are and where they hope to go, sees a map of the ways that mentors got there, and asks one for a conversation. If the mentor accepts, each sees the other's contact details. NOTES.md has the rules, and the open questions.

## Starting it
It's written in Stet. Its tests and `stet run --watch` need Node 22.15 or later.

    ADMIN_EMAIL=you@example.com ADMIN_PASSWORD=… stet run --watch    # http://127.0.0.1:8081

Sign in as that admin, open **Job types**, and add your own or start with the common ones. Under **People**, make someone a coordinator. Anyone can then join, with a code that's mailed to them, and become a mentor under **Your career**. With no mail settings, each mail is printed instead. The server also starts with no settings at all, but then has no admin to list the job types.

Admins can demote or disable each other, and they see the address that each person signs in with.

    stet prove --thorough && stet test --thorough --scripts    # checks all that follows

## What's proved
- **Matching** (src/moves.stet). Of the careers that are searched, just those that have the first job before the second match, each once and by its shortest route. Fewer steps rank first, and then more recent moves. Choosing which careers to search, and showing the result, are only tested.
- **No change that the server saves** (src/rules.stet):
  - gives a mentor more mentees than they stated;
  - makes a request in another's name, to oneself, or about a move that the mentor didn't make;
  - lets anyone but the mentor answer a request, or anyone but the member withdraw it, or reopens one;
  - alters another person's career, number of mentees or contact details;
  - puts a job type that isn't on the list into a career, deletes a type, or lets a member change one.
- **Saved contact details** are opened only for their owner, or for the other person in an accepted request. **Messages** are opened only for the two people in their request (src/access.stet). That each query passes the real caller, and that nothing leaks another way, such as by a sign-in address, are only tested.

## What's only tested
Everything else: all that the page shows, the suggested moves and totals, the checks on a career's years, the mail, accounts, and the limits on how often someone can ask. The store itself refuses a second open request to one mentor, or a second job type with one name.

The tests include answers that race, lost replies, crashes and screens that are out of date. src/access.tests tries the routes as strangers would, and compares what they're sent when a phone number or a message differs.

## Finding your way
- src/ is the server. Start with state.stet, rules.stet and access.stet, and then search.stet, asking.stet and requests.stet.
- site/src/ is the page. app.stet lists its screens.
- After changing a saved type, run `stet accept`, and commit saved/.

The page uses Stet's look, data table, sortable list, combobox, dialogs, menus, tabs and toasts. Stet has no part for charts, so the map, routes and timelines are drawn here. Mentors and requests are cards, and not data tables, since they hold drawings and messages and their order is fixed.

## Putting it online
Stet's pages are experimental, and `stet doc KNOWN.pages` lists their known bugs.

For a hosting service, run `stet release --verify --target x86_64-linux-gnu` and then `stet deploy docker`, which adds a Dockerfile and out/backup. Ship everything in out/, and give it these settings. `stet doc DEPLOY BACKUPS` has the rest.
- HOST=0.0.0.0 serves other machines, and PORT is 8080 by default. HOSTS lists the names that people call it by, separated by commas, such as notes.example.com or a router's nas.lan or nas.fritz.box. The server refuses any other, apart from an address or a local name such as localhost.
- STET_BEHIND_PROXY=https says that a proxy in front of it handles TLS. With no proxy, as on a local network, set it to `none`. Passwords and cookies then travel unencrypted.
- DATA is the folder that it saves in, which has to be on a disk that lasts. After the first start, set DATA_THERE=1, so that it won't start empty if that disk is missing. Back it up with `out/backup --from FOLDER --to NEW_FOLDER`, and never with cp.
- ADMIN_EMAIL and ADMIN_PASSWORD add an admin. Use an address that's yours, since its mail can reset the password. If no admin can sign in, a new address adds another.
- SMTP is the mail relay's HOST:PORT, and SMTP_LOGIN is user:password@HOST if it needs a login. MAIL_FROM is the sender's address, and SITE_URL is where a mail's links lead.
