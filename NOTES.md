# Notes

## Rules that always hold
Who may do what:
- A visitor sees only the sign-in form. People join by invitation.
- A writer reads the editor book and keeps their own stories. A coordinator is a writer who also keeps the book, and invites and disables writers. An admin is a coordinator who also gives out roles. Nobody else changes the book.
- Nobody joins on an invitation whose last sender has since been disabled or demoted at all. Every such invitation is canceled for good, its person leaves the list, and the page says whose they were. One that an early release saved has no known sender, and is exempt until it's sent again.
- Nobody but its writer sees, changes or deletes any part of a story, not even a coordinator or an admin. The book shares only two figures for each editor, which name nobody and take no account of limits or deadlines: how many pitches they hold, and their recent wait.
- A writer's list always opens, with all of their stories and nobody else's, however full the limits let them be.

Stories:
- A story is with only one editor at a time, and has one buyer at most, late or not. Once it's sold it's never pitched again, unless its writer undoes the sale.
- A story's days are in order. No pitch is sent before the last one ended, or ends before it was sent, and a late yes comes no earlier than the last ending. Nothing is logged for a day that hasn't come.
- A deadline may be in the future, but no deadline that a pitch has had is before its day sent. It changes only when its writer logs a new one or undoes one.
- No editor is waiting twice on one ladder, or is left waiting for a story that they have.
- A correction changes nothing in the story but what its writer corrected, on the rung that they opened.
- A form never opens with a suggested day that's before the date on the writer's device.

The projection:
- Each projected turn starts when the previous wait ends, and never in the past. It lasts for the limit that applies, or else as long as that editor usually takes.
- An early refusal moves all later turns forward, by the days that it saved.
- Every turn above the mark where time runs out starts by the last useful date, and none below it does.
- If every waiting editor who is taking pitches would answer in time, waiting until the advised day keeps that true.
- With the story limit that the page offers, every waiting editor who is taking pitches has a turn that ends by the last useful date. With one day more, someone doesn't.

The editor book:
- An editor is never removed from it, so no writer's ladder loses a name.
- No edit to it changes where a story was pitched or sold.

## Other rules
Sizes and dates:
- A writer may keep 2,000 stories, counting sold and stale ones. A ladder has at most 50 rungs, counting those already tried. Waits and limits are in calendar days, from 1 to 365. All dates are from 2000 to 2099.
- "Today" is the date on the writer's device, and the server accepts any date that's today somewhere on Earth. When the device's date changes, as on waking, the screen and any open form catch up within two seconds, though a typed date stays.
- A new story's last useful date can't have passed, but an existing story's can be moved into the past.
- A story is stale once its last useful date has passed, or once something has been logged for a later day, which its forms then suggest. So it doesn't come back to life when its writer travels west. It stays in play while an editor still has it, so that its writer remembers to withdraw it.

Ranking and limits:
- An editor who isn't taking pitches keeps their place, and any pitch that they hold, but is skipped and takes no time. An editor who has had a story can be put on its ladder again.
- A change to an editor's usual wait applies at once to every ladder, and to open pitches that have no deadline.
- A waiting editor's own limit applies, whether it's longer or shorter than their usual wait. Otherwise the story's applies if it's shorter than that wait. An own limit follows a drag, and goes when its editor leaves the ranking. A screen that hasn't seen a change to a limit can't overwrite it.
- If a story is neither sold nor stale, and a waiting editor who is taking pitches has a turn that ends after the last useful date, the page offers the longest story limit with which none would, or says that there is none. The offer sets only the story's limit.

Advice:
- The page advises the highest waiting editor who is taking pitches. A pitch can be logged to them or, under a warning, to a skipped editor who has nobody taking pitches above them. To pitch another, move them up.
- An editor whose turn starts by the last useful date counts as a try. If their turn ends after it, they're tight, and still count.
- The advised day to send or move on by is the last on which every waiting editor who is taking pitches would still answer in time. If one is tight, it's the last day that loses no try, with a warning that they'd usually answer too late, or that their limit runs past the last useful date. If the open pitch leaves no try, the advice is to withdraw it by the last day that lets the next editor's turn end in time, or once that has passed, by the last useful date with the same warning.
- The advice says if the day to withdraw by is before the pitch's deadline. Until the story is stale, it also says if an answer is due after the last useful date.

Logging:
- An entry is a pitch, a new deadline, a refusal, a withdrawal, a sale or a late yes. A screen that isn't showing the last entry can't log another, or undo one.
- Entries can be backdated. Only a pitch can't be dated after the last useful date.
- A pitch keeps the publication that the book gave when it was logged, even if it's backdated. One that was saved with none keeps what the book gave at the upgrade.
- An answer is due on the pitch's deadline, or with none after the usual wait, whatever the limits are. From the next day the story is "Time's up" or "Answer overdue", under "Your move", unless it's "Stale, still out". Silence doesn't end a pitch, so the later turns slip a day at a time until the writer logs an ending.
- A pitch may be sent with a deadline, even one after the last useful date. If a limit applies, the form suggests the day sent plus that limit, and follows the day sent until the writer changes or clears the deadline. Any open pitch, even a stale story's, takes ten new deadlines, each earlier or later than its current one and with no date of its own. Its rung shows the current deadline, and the first that it had if that differs, also after it ends.
- A late yes is a sale, with a date and a note, to an editor whose pitch was refused or withdrawn, of a story that's unsold and with no editor. It has the publication of their last pitch, and they lose any waiting place. It's allowed on a stale story, on a full ladder, and for an editor who isn't taking pitches.
- Undo takes back the last entry, even a sale, and can be repeated. Limits and corrections aren't entries, so it passes over them. An undone pitch's editor goes to the top of the ranking, with the own limit that they had when it was logged. An editor who gets the story back loses any waiting place, and undoing a late yes doesn't give one back.

Corrections:
- A writer can correct a pitch's day sent, and the day and the note of an ending or a late yes, even if the story is sold or stale, or the editor isn't taking pitches. The editor, the publication, the deadlines and how a pitch ended can't be corrected.
- A form's changes are saved together or not at all, and the other rungs never move to make room. Everything that's worked out from them follows at once, and what they replaced isn't shown anywhere.
- A day can't be changed to one that hasn't come, nor a day sent to one after the last useful date. A day that's left alone isn't held to either.
- A form is refused if its own rung has been corrected, ended, given a deadline or undone since it opened, even if the rung was then put back as it was.

The book and names:
- An editor's recent wait is the median of their last ten refusals and sales (the longer of the middle two), once there are three. Of answers on one day, the slower count as the later. A late yes counts only if that editor's last pitch was withdrawn, and is timed from when it was sent. The figure is pointed out when it's three days or more from the book's, but changes no ladder by itself.
- "Out now" changes as soon as a pitch is logged, and includes a disabled writer's pitches. Someone who watches the book may guess who pitched whom, though never what about.
- Deleting a story takes its pitches out of both of the book's figures.
- The book takes each name only once for a publication, however it's capitalized or spaced. I, i, İ and ı are one letter, and other accents count. Unicode's default ignorable characters, such as the zero-width space, don't count. What's accepted is saved as typed.
- An editor's name, a publication, a story's subject or an invited person's name is refused as blank if it has only spaces and those characters.
- A duplicate or a blank that an early release saved still opens, and can be edited with that part left as it is. A saved duplicate can have its publication respelled, but any change to an editor's name is checked as a new one would be.
- Saving any change to an editor's name asks first, in the same words whether or not anyone has pitched them. Declining saves nothing, and keeps what was typed.

Typing:
- Escape or a click outside a dialog asks before it discards what was typed, and Cancel doesn't. Unsaved typing is kept on the device for up to a day, or until a sign-out, and is quoted after a reload. A limit, a deadline or an entry's date isn't kept.
