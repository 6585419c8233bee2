# The Pitch Ladder

A pitch tracker for a freelance collective. A writer lists a timely story and ranks the editors to try. The app projects when each one's turn would come, marks where time runs out, and says how long the writer can wait before losing another. Writers log pitches, refusals, withdrawals and sales. Coordinators keep the shared editor book, which also shows how quickly each editor has really been answering. NOTES.md has the rules.

## Starting it

    stet build
    SMTP=log ADMIN_EMAIL=you@example.com ADMIN_PASSWORD=… tmp/main

Sign in at http://127.0.0.1:8080, fill the editor book, and invite writers and coordinators under People. `SMTP=log` prints each invitation's link in place of mailing it. Admins give out roles, and can demote or disable each other.

To work on it, use `stet run --watch`, `stet test --scripts` and `stet prove`, with Node 22.15 or later and Chromium. Run `stet accept` after changing a saved type.

## What's proved
- **A story is with one editor at a time.** No two editors ever hold it at the end of the same day, and a buyer holds it for good, unless the writer undoes the sale. No change to a ladder can break that, or leave an editor waiting twice.
- **The projection.** The first turn starts when the open pitch's usual wait ends, and never in the past. Each later one starts when the one before ends, and lasts for that editor's usual wait. An early refusal moves every turn forward by the days that were left to wait. Exactly the turns that start by the last useful date are above the mark. Reading today's date, counting the editors and drawing the result are only tested.
- **A saved story opens only for its writer.** Queries and mutations have one way to look inside a story, which refuses any other user. That they pass it the real caller, and that the book's figures give away no subject, is only tested.
- **Who changes what.** No mutation lets anyone but its writer add, change or delete a story, lets a writer change the book, or removes an editor from it.

## What's only tested
Everything else: accounts and roles, the advice and figures on each screen, screens that are out of date, simultaneous calls, lost replies and crashes. That nothing is dated in the future is checked on every save.

Whoever runs the server can read its data folder, which isn't encrypted.

## The code
- share/ has the rules, which the server and the page both use. Read pitch, ladder, projection and outlook.stet in that order.
- src/ is the server. state.stet has the saved data and its rules, and access.stet is the only way to a story. src/scenes/ tests the page against it.
- site/ is the page, which starts in site/src/app.stet.

The page uses Stet's look, data table, sortable list, combobox, dialogs, tabs, menus, toasts and tooltips. A ladder isn't a data table, since its rows are dragged, and nor is the list of stories, whose rows are drawings on one calendar in a fixed order. The editor picker isn't a MultiSelect, whose chips would repeat the ladder. There are too few commands to need shortcuts.

## Putting it online
Stet's pages are experimental, and `stet doc KNOWN.pages` lists their known bugs.

For a hosting service, run `stet release --verify --target x86_64-linux-gnu` and then `stet deploy docker`, which adds a Dockerfile and out/backup. Ship everything in out/, and give it these settings. `stet doc DEPLOY BACKUPS` has the rest.
- HOST=0.0.0.0 serves other machines, and PORT is 8080 by default. HOSTS lists the names that people call it by, separated by commas, such as notes.example.com or a router's nas.lan or nas.fritz.box. The server refuses any other, apart from an address or a local name such as localhost.
- STET_BEHIND_PROXY=https says that a proxy in front of it handles TLS. With no proxy, as on a local network, set it to `none`. Passwords and cookies then travel unencrypted.
- DATA is the folder that it saves in, which has to be on a disk that lasts. After the first start, set DATA_THERE=1, so that it won't start empty if that disk is missing. Back it up with `out/backup --from FOLDER --to NEW_FOLDER`, and never with cp.
- ADMIN_EMAIL and ADMIN_PASSWORD add an admin. Use an address that's yours, since its mail can reset the password. If no admin can sign in, a new address adds another.
- SMTP is the mail relay's HOST:PORT, and SMTP_LOGIN is user:password@HOST if it needs a login. MAIL_FROM is the sender's address, and SITE_URL is where a mail's links lead.
