# The Pitch Ladder

A pitch tracker for a freelance collective. A writer lists a timely story and ranks the editors to try. The app projects when each one's turn would come, marks where time runs out, and says how long the writer can wait before losing another. Writers log pitches, refusals, withdrawals and sales, including a late yes from an editor who had it earlier, and can correct any rung's days or note afterward. A writer can limit how long each editor gets, give a pitch a deadline, and take the page's offer of a limit that fits everyone in. Coordinators keep the shared editor book, which also shows how quickly each editor has really been answering. NOTES.md has the rules.

A pitch keeps the publication that it was logged with, so when an editor moves, a coordinator can just edit their entry. Respelling a publication doesn't reach old pitches either. Names, waits and waiting rungs follow the book. Nothing can tell a successor from a respelling, so a changed name shows on every writer's past pitches and sales. The form asks first, and a successor should be added as a new editor.

An editor's recent wait counts answers, not writers. So someone who logs made-up answers can sway it, or use it to reveal how long a colleague's answer took.

## Starting it

    stet build
    SMTP=log ADMIN_EMAIL=you@example.com ADMIN_PASSWORD=… tmp/main

Sign in at http://127.0.0.1:8080, fill the editor book, and invite writers and coordinators under People. `SMTP=log` prints each invitation's link in place of mailing it. Admins give out roles, and can demote or disable each other. That also cancels the person's unaccepted invitations, apart from any that were sent before the app saved who sent them, so look through those under People.

To work on it, use `stet run --watch`, `stet test --scripts` and `stet prove`, with Node 22.15 or later and Chromium. Run `stet accept` after changing a saved type.

## What's proved
The proofs are about what the server saves, and about the dates and advice that are worked out from it. They all share these gaps:
- The page around those rules is only tested. That's fetching the book and the story for them, showing their answers in words and drawings, and having each button, drag and form send the right thing for the right editor or rung.
- Reading today's date is only tested, both on the writer's device and on the server, where a day has come once it has begun anywhere on Earth.
- The proofs take the store's word for how it keeps rows, and assume that a request has enough memory.

The rules:
- **A story is with one editor at a time.** No two editors ever hold it at the end of the same day. It has one buyer at most, late or not, who holds it for good unless the writer undoes the sale. No change to a ladder can break that, make an editor wait twice or for a story that they have, take it past 50 rungs, or move its log on to a day that hasn't come.
- **A change to a ladder does one thing.** None of these touches the idea or another story.
  - Pitching, adding, removing or moving an editor keeps the others in their order. A moved editor goes where the server is asked to put them.
  - An answer or a withdrawal leaves the editor, the day sent, the earlier pitches and the ranking alone.
  - A late yes leaves every pitch as it ended, and takes just its editor out of the ranking. Undoing it doesn't put them back.
  - A new deadline changes only the open pitch's deadline.
  - An undo takes back just the last entry. If that's a pitch, its editor goes to the top of the ranking. If it gives an editor the story back, they leave the ranking.
- **An edit to an idea is saved as typed,** if its form is up to date and it doesn't make the subject blank, and leaves the ladder alone. Which subjects count as blank is only tested.
- **An entry is accepted exactly when it should be.** The writer's screen has to be showing the last entry. A pitch, an answer or a withdrawal can't be dated before the last day logged, or in the future.
  - A pitch needs a story that's unsold and with no editor, a day no later than the last useful date, and a waiting editor who has nobody taking pitches above them. It's offered exactly when someone is waiting and some day could fit.
  - A late yes needs a story that's unsold and with no editor, and an editor who has had it. Just those editors are offered.
  - A deadline may be in the future, but not before the day sent. A new one needs an open pitch that has had fewer than ten new ones, and has to differ from the current one.
- **A correction changes only what was corrected.** It saves the days and the note as they're given, on one rung. That rung's editor, publication, outcome and deadlines stay as they were, and so do the other rungs, the ranking, the limits, the idea and every other story. A refused one saves nothing. That the editor's recent wait follows is only tested.
- **A correction is accepted exactly when it should be.** Its days have to be in order with each other and with the other rungs. The day sent can't be after any of the pitch's deadlines, even one that was replaced. No day can be changed to one in the future, nor a day sent to one after the last useful date. The server refuses it if the rung has changed since the version that the form names, even if it was then put back. That the form names the version it opened with is only tested.
- **The page names the editor whom the server logs.** It advises the highest waiting editor who is taking pitches, and offers just those skipped editors whom the server would accept. An answer is logged against the one who has the story.
- **A pitch stays where it went.** It's saved with the publication that the book gives then, and no edit to the book changes the publication on its rung. That holds for an older release's pitches too, which were saved with none. A late yes has the publication of its editor's last pitch. That an older release's data opens is only tested.
- **A deadline moves only by a new one or an undo.** A pitch is saved with the deadline that it was given. An ending, a late yes, a correction, or a change to the book, a limit, the ranking or the idea leaves its deadlines as they were. Its rung has the current one and the first, and an open pitch is due on the current one, whatever the book and the limits say. The deadline that the form suggests is only tested.
- **A limit stays with its editor.** Setting one changes nothing else. Only a waiting editor has their own, which follows a move, and comes back if their pitch is undone. No other change to the ladder alters anyone else's, or the story's.
- **The projection.** The first turn starts when the open pitch's answer is due, and never in the past. Each later one starts when the one before ends. It lasts for that editor's own limit, or else the shorter of the story's and their usual wait, or no time if they're skipped. An early refusal moves every turn forward by the days that were left to wait. Exactly the turns that start by the last useful date are above the mark.
- **How many editors can be tried.** It's the number who are taking pitches, and whose turn starts by the last useful date. One of those is tight exactly when their turn ends after it. Hiding these figures once a story is sold is only tested.
- **The day to send or move on by.** There's one whenever an editor can still be tried, and waiting until then loses no try. If every waiting editor who is taking pitches would answer in time, it's the last day on which they all still would. Otherwise one is tight, and it's the last day that loses no try, so their answer may still come too late.
- **The day to withdraw by** is the last that lets the next editor's turn end in time, and there's none once that has passed. Which of these two days the advice gives, and its warnings, are only tested.
- **The limit that fits everyone in.** With the offered limit, every waiting editor who is taking pitches has a turn that ends by the last useful date. With any longer limit, someone doesn't. There's an offer exactly when someone doesn't fit, the story is neither sold nor stale, and some limit would do.
- **A story's status.** Whether it's sold, out, overdue, past its deadline, stale, ready or short of editors follows from its ladder, the book and the dates. An answer is due on the deadline, or else after the editor's usual wait. From the next day time's up, or with no deadline it's overdue. A story that's ready to pitch always has a try left. Where a story goes in the list is only tested.
- **A story opens only for its writer.** It opens for them, and their list has all of theirs and nobody else's. Anyone else who names it in a call gets the same reply or refusal, whatever is in it and whether or not it exists, and the call copies none of it (src/privacy.stet). That says nothing of how long a reply takes, or of what stays in a writer's browser. That sign-in finds the right user, and that the book's figures tell no more than NOTES.md allows, are only tested.
- **The list agrees with each story.** It has the same subject, last useful date, turns and last entry. Of earlier pitches, it lacks just the notes and deadlines, which it doesn't show. That it opens with all that the limits allow is only tested.
- **Who changes what.** Nobody but its writer can add, change or delete a story. A writer can't change the book or someone else's name, or go past 2,000 stories. No editor is ever removed from the book. Who gets which role is only tested.

## What's only tested
Everything else, including accounts, the book's figures, which names count as the same, the question before a rename, lost replies and crashes, and these:
- **Leaks through any route.** src/access.tests plays a scene twice, changing a story's subject, notes, last useful date, ranking, limits and deadlines, the notes on a refusal and a sale, whether a note was corrected, and whether a late yes follows a refusal. It compares all that's sent to a writer, a coordinator, an admin and a visitor. It also looks for a story's words in the log and in mail.
- **Simultaneous calls.** src/scenes/races.tests has three devices make generated calls at once, 200 times under `--thorough`. The replies and the saved ladder have to match some order of those calls. src/ladders.tests races three pitches, and then three endings, about as often.
- **Canceled invitations.** src/scenes/invitations.tests draws invitations, role changes, disablings and restarts, and compares the links that work with a model.
- **Waking from sleep.** src/scenes/waking.tests moves the clock under each dated form and screen. No real device was put to sleep.

Whoever runs the server can read its data folder, which isn't encrypted.

## The code
- share/ has the rules, which the server and the page both use. Read pitch, ladder, correction, projection, outlook and fit.stet in that order.
- src/ is the server. state.stet has the saved data and its rules, and access.stet is the only way to a story. A new export that takes a story's id needs a proof in privacy.stet. One that changes a ladder saves it with `save_ladder`, which counts each rung's changes. src/scenes/ tests the page against it.
- site/ is the page, which starts in site/src/app.stet.
- test/ tries the built program. full_desk.mjs fills its data with dev/fill_desk.stet, so a new field or limit belongs there too. play.sh starts Chromium through dev/chromium.sh, which says why.

The page uses Stet's look, data table, sortable list, combobox, dialogs, tabs, menus, toasts and tooltips. A ladder isn't a data table, since its rows are dragged, and nor is the list of stories, whose rows are drawings on one calendar in a fixed order. The editor picker isn't a MultiSelect, whose chips would repeat the ladder. There are too few commands to need shortcuts.

## Putting it online
Stet's pages are experimental, and `stet doc KNOWN.pages` lists their known bugs.

The data is held in memory. One writer who filled every field of 2,000 stories would take roughly 400 MB, so give the server 1 GB or more. Their list is up to 70 MB before compression, and takes the server about 3 seconds and a browser about 15.

Take a backup before an upgrade, since an older release won't start on data that has fields it doesn't know. Tabs that were open need a reload.

For a hosting service, run `stet release --verify --target x86_64-linux-gnu` and then `stet deploy docker`, which adds a Dockerfile and out/backup. Ship everything in out/, and give it these settings. `stet doc DEPLOY BACKUPS` has the rest.
- HOST=0.0.0.0 serves other machines, and PORT is 8080 by default. HOSTS lists the names that people call it by, separated by commas, such as notes.example.com or a router's nas.lan or nas.fritz.box. The server refuses any other, apart from an address or a local name such as localhost.
- STET_BEHIND_PROXY=https says that a proxy in front of it handles TLS. With no proxy, as on a local network, set it to `none`. Passwords and cookies then travel unencrypted.
- DATA is the folder that it saves in, which has to be on a disk that lasts. After the first start, set DATA_THERE=1, so that it won't start empty if that disk is missing. Back it up with `out/backup --from FOLDER --to NEW_FOLDER`, and never with cp.
- ADMIN_EMAIL and ADMIN_PASSWORD add an admin. Use an address that's yours, since its mail can reset the password. If no admin can sign in, a new address adds another.
- SMTP is the mail relay's HOST:PORT, and SMTP_LOGIN is user:password@HOST if it needs a login. MAIL_FROM is the sender's address, and SITE_URL is where a mail's links lead.
