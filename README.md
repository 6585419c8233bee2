# The Pitch Ladder

The Pitch Ladder helps the writers in a freelance collective to sell a timely story before it goes stale. A story can be with only one editor at a time, so its writer ranks the editors to try. That ranking is the story's *ladder*, and each place on it is a *rung*. The app works out when each editor's turn would come, marks where time runs out, and moves the turns as the answers come in.

Coordinators keep a shared book of editors, which says how long each usually takes to answer. A story is visible only to its writer.

## Try it
Build the server and start it from this folder. The first build takes a minute or two.

    stet build
    SMTP=log ADMIN_EMAIL=you@example.com ADMIN_PASSWORD=just-trying-it-out tmp/main

It saves in a folder named data, and Ctrl-C stops it. The dates below are for someone who starts on March 1. On any other day they're the same number of days apart.

1. Open http://127.0.0.1:8080, and sign in with that address and password.
2. Go to **Editor book**, and use **Add an editor** three times. Add Mara at The Ledger, who usually takes 7 days, Otto at Longhand, who takes 14, and Noor at Fieldnotes, who takes 3.
3. Go to **Stories**, and press **New story**. Call it "City bees", give it a last useful date 19 days from today (March 20), and press **Start its ladder**.
4. In the box under the ladder, pick Mara, then Otto, then Noor. The page says that 2 of 3 editors can be tried:

       Mara   Mar 1 – Mar 8     In time
       Otto   Mar 8 – Mar 22    Tight: may answer too late
       Time runs out here, after Mar 20
       Noor   Mar 22 – Mar 25   2 days too late

5. Press **I've pitched it**, and then **Log the pitch**. The story is now with Mara, whose answer is due in 7 days.
6. Suppose that she says no at once. Press **Refused**, and then **Log the refusal**. Both later turns move forward by a week, which brings Noor into reach:

       Mara   Mar 1             Refused the same day
       Otto   Mar 1 – Mar 15    In time
       Noor   Mar 15 – Mar 18   In time
       Time runs out here, after Mar 20

To bring in the rest of the collective, invite them under **People**. With `SMTP=log`, the server prints each invitation's link in place of mailing it.

## What else it does
A writer can log a withdrawal or a sale, including a *late yes* from an editor who had the story earlier. Each thing that's logged is an *entry*. The last entry can be undone, and any rung's days or note can be corrected. To save time, a writer can set a *limit* on the days that each editor gets, or give a pitch a deadline. The page advises a day to act by, and offers the limit that would fit everyone in. The book shows how quickly each editor has really been answering. NOTES.md has the exact rules.

## Warnings
- **Add an editor's successor as a new editor.** A changed name shows on every writer's past pitches and sales, since nothing can tell a successor from a respelling. The form asks first. When an editor moves, it's safe to change their publication. Waiting rungs follow the book, but each pitch keeps the publication that it was logged with, so even a respelling doesn't reach it.
- **An editor's recent wait counts answers, and not writers.** Someone who logs made-up answers can sway it, or use it to reveal how long a colleague's answer took.
- **Admins can demote or disable each other.** That cancels the person's unaccepted invitations, apart from any that were sent before the app saved who sent them. Look through those under People.
- **Whoever runs the server can read every story,** since its data folder isn't encrypted.

## Known flaws
- The dates over a ladder overlap in a window that's about 900 to 960 px wide.
- The very largest list of stories can take nearly three seconds to move to a new day, though it's meant to take two.

## What's proved
`stet prove` shows that these rules hold for every input. They're about what the server saves, and the dates that are worked out from it.

- **A story is with one editor at a time.** No two editors hold it at the end of the same day, and it has one buyer at most. No change makes an editor wait twice, or wait for a story that they have.
- **A story is its writer's alone.** It opens for them, and their list has all of their stories and agrees with each. Nobody else can change it, and a call that names it gets anyone else the same reply, whatever is in it and whether or not it exists.
- **An entry or a correction is accepted exactly when it should be.** The screen that sends it has to be up to date, and its days have to be in order. Only a deadline can be given a day that hasn't come.
- **Each change does just what it was asked to.** Ranking, setting a limit, logging, undoing, correcting and editing the idea all leave the rest of the story alone, and every other story too.
- **The past stays put.** No edit to the book changes where a story was pitched, and no editor is ever removed from it. A deadline moves only by a new one or an undo.
- **Each turn starts when the one before it ends,** and never in the past. An early refusal moves every later turn forward by the days that were left to wait. Exactly the turns that start by the last useful date are above the mark.
- **The status and the count of tries follow from the ladder, the book and the dates.** The editors who are offered for a pitch or a late yes are just those whom the server would accept.
- **The advised days are safe.** Waiting until the day to send or move on by loses no try, and if every editor would answer in time, they all still would. The day to withdraw by is the last that lets the next editor's turn end in time.
- **The offered limit is the longest that fits everyone in.** It's offered whenever someone doesn't fit and some limit would do, unless the story is sold or stale.
- **A writer can't overstep.** They can't change the book or someone else's name, keep over 2,000 stories, or take a ladder past 50 rungs.

The proofs take the store's word for how it keeps rows, and assume that a request has enough memory. They say nothing of how long a reply takes, or of what stays in a writer's browser.

## What's only tested
Everything else is only tested, by `stet test --scripts`. These are the gaps that matter most.

- **The page around the rules is only tested.** That includes fetching the book and the story, wording and drawing the answers, and having each button and form send the right thing for the right rung, as it was when the form opened. It also includes which advised day and warnings are shown, the deadline that a form suggests, where a story goes in the list, and hiding the count once a story is sold.
- **Reading today's date is only tested,** both on the device and on the server. The tests move the clock under each form and screen, but no real device was put to sleep.
- **Accounts are only tested.** That includes whether sign-in finds the right user, and who gets which role. Generated invitations, demotions and restarts are compared with a model.
- **The book's figures are only tested,** including that they follow a correction and tell no more than NOTES.md allows. So are which names count as blank or as the same, and the question before a rename.
- **Leaks by any other route are only tested.** One test plays a scene twice with different secrets in a story, and compares all that's sent to a writer, a coordinator, an admin and a visitor. Another looks for a story's words in the log and in mail.
- **Simultaneous calls, lost replies and crashes are only tested.** Three devices make generated calls at once, and the replies and the saved ladder have to match some order of those calls.
- **Old data and full accounts are only tested.** The tests open data that two earlier builds wrote, and a list with all that the limits allow.

## Working on it
You need Node 22.15 or later, and Chromium for the tests. `stet run --watch` serves the app as you edit it. A change has to pass `stet prove --thorough` and `stet test --thorough --scripts`, and one to a saved type also needs `stet accept`. AGENTS.md has the habits to keep.

- share/ has the rules, which the server and the page both use. Read pitch, ladder, correction, projection, outlook and fit.stet in that order. The proofs about an outlook are in share/outlook/.
- src/ is the server. The saved data and its rules are in state.stet, and access.stet is the only way to a story. The mutations that change a ladder are in src/ladders/.
- site/ is the page, which starts in site/src/app.stet.
- src/scenes/ tests the page against the server, with the helpers in src/helpers/ and the sample editors in share/samples.tests.
- test/ tries the built program. Its full_desk.mjs fills an account by dev/fill_desk.stet, and its play.sh starts Chromium through dev/chromium.sh, which says why.

The page uses Stet's look, data table, sortable list, combobox, dialogs, tabs, menus, toasts and tooltips. A ladder isn't a data table, since its rows are dragged, and nor is the list of stories, whose rows are drawings on one calendar in a fixed order. The editor picker isn't a MultiSelect, whose chips would repeat the ladder. There are too few commands to need shortcuts.

## Putting it online
Stet's support for pages is experimental, so try the app in the browsers that your writers use.

The data is held in memory. One writer who filled every field of 2,000 stories would take roughly 400 MB, so give the server 1 GB or more. Their list is up to 70 MB before compression, and takes the server about 3 seconds and a browser about 15.

Run `stet release --verify --target x86_64-linux-gnu`, ship everything in out/, and start out/main with these settings.

- HOST=0.0.0.0 serves other machines, and PORT is 8080 by default. HOSTS lists the names that people call it by, separated by commas, such as pitches.example.com or a router's nas.lan. The server refuses any other, apart from an address or a local name such as localhost.
- STET_BEHIND_PROXY=https says that a proxy in front of it handles TLS. With no proxy, as on a local network, set it to `none`. Passwords and cookies then travel unencrypted.
- DATA is the folder that it saves in, which has to be on a disk that lasts. After the first start, set DATA_THERE=1, so that it won't start empty if that disk is missing.
- ADMIN_EMAIL and ADMIN_PASSWORD add an admin. Use an address that's yours, since its mail can reset the password. If no admin can sign in, a new address adds another.
- SMTP is the mail relay's HOST:PORT, and SMTP_LOGIN is user:password@HOST if it needs a login. MAIL_FROM is the sender's address, and SITE_URL is where a mail's links lead.

### Backups and upgrades
Never copy the data folder while the server is running. Stop the server, copy the whole folder, and start it again. To restore a copy, start the server with DATA set to it. That also brings back the passwords, roles and sessions of that time.

With a complete copy of Stet, `stet deploy docker` adds a Dockerfile and a backup tool, which is run as `out/backup --from FOLDER --to NEW_FOLDER`. This copy lacks what they need, so neither has been tried.

Take a backup before an upgrade, since an older release won't start on data that has fields it doesn't know. Tabs that were open need a reload afterward.
