# Notes

## Open questions
None.

## Rules that always hold
Who may do what:
- A visitor sees only the sign-in form. People join by invitation.
- A writer reads the editor book, and keeps their own stories.
- A coordinator is a writer who also keeps the editor book, and invites and disables writers.
- An admin is a coordinator who also gives out roles.
- Nobody joins on an invitation whose last sender has since been disabled or demoted. An invitation that an early release saved has no known sender, and is exempt until it's sent again.

Stories:
- Nobody but its writer sees any part of a story, not even a coordinator or an admin. The book shares only two figures for each editor, which name nobody: how many pitches they hold, and their recent wait.
- Limits and deadlines are part of a story, and change neither of the book's figures.
- Nobody but its writer changes or deletes a story.
- A writer's list always opens, with all of their stories and nobody else's, however full the limits let them be.
- A story is with only one editor at a time. A pitch can't be dated before the last one ended.
- A story has one buyer at most, late or not.
- A story that has been sold is never pitched again, unless its writer undoes the sale.
- A form never opens with a suggested day that's before the date on the writer's device.
- No pitch ends before it was sent, and nothing is logged for a day that hasn't come. A deadline may be in the future, but is never before the day sent.
- A deadline changes only when its writer logs a new one or undoes one. No correction, and no edit to the book, a limit or the story, moves it.
- No editor is waiting twice on one ladder, or is left waiting for a story that they have.
- A correction changes nothing in the story but what its writer corrected, on the rung that they opened.

The projection:
- Each projected turn starts when the previous wait ends, and lasts for the limit that applies, or else as long as that editor usually takes.
- No projected turn starts in the past.
- An early refusal moves all later turns forward, by the days that it saved.
- Every turn above the mark where time runs out starts by the last useful date, and none below it does.
- If every waiting editor would answer in time, waiting until the advised day keeps that true.
- With the story limit that the page offers, every waiting editor who is taking pitches has a turn that ends by the last useful date. With one day more, someone doesn't.

The editor book:
- Only a coordinator or an admin changes the book.
- An editor is never removed from it, so no writer's ladder loses a name.
- No edit to it changes where a story was pitched or sold.

## Other rules
- Disabling someone, or lowering their role at all, cancels every unaccepted invitation that they were the last to send, and says whose they were. Those people leave the list, and restoring the sender brings none back. Anyone who has joined stays.
- Waits and limits are in calendar days, from 1 to 365.
- A writer may keep 2,000 stories, counting sold and stale ones. After that they have to delete one to add one.
- An editor whose turn starts by the last useful date counts as a try. If their turn ends after it, they're tight, and still count.
- If every waiting editor who is taking pitches would answer in time, the day to send or move on by is the last on which they all still would. If one is tight, it's the last day that loses no try, and the advice says that they'd usually answer too late, or that their limit runs past the last useful date if one applies.
- If the open pitch leaves no try, the advice is to withdraw it by the last day that lets the next editor's turn end in time. Once that has passed, it gives the last useful date, with the warning for a tight editor. It says if the advised day is before the pitch's deadline.
- The advice says if an open pitch's answer is due after the last useful date, until the story is stale.
- Silence doesn't end a pitch. The story stays with an editor who is overdue, or whose time is up, until its writer logs an answer or a withdrawal, and the later turns slip a day at a time.
- The book takes each name only once for a publication, however it's capitalized or spaced. I, i, İ and ı are one letter, and other accents count. Unicode's default ignorable characters, such as the zero-width space, don't count. What's accepted is saved as typed.
- An editor's name, a publication, a story's subject or an invited person's name is refused as blank if it has only spaces and those characters.
- A duplicate or a blank that an early release saved still opens, and can be edited with that part left as it is. Any change to an editor's name is checked as a new one would be.
- Saving any change to an editor's name asks first, in the same words whether or not anyone has pitched them. Declining saves nothing, and keeps what was typed.
- An editor who has had a story can be put on its ladder again. A ladder has at most 50 rungs, counting those already tried.
- A late yes is a sale, with a date and a note, to an editor whose pitch of the story was refused or withdrawn. The story has to be unsold and with no editor, and the date no earlier than the last entry. It isn't a pitch, so it's allowed on a stale story, on a full ladder, and for an editor who isn't taking pitches.
- A late yes has the publication of that editor's last pitch of the story. They lose any waiting place, which undoing the late yes doesn't give back, and every pitch stays as it ended.
- If that last pitch was withdrawn, a late yes counts in the editor's recent wait as one answer, timed from when the pitch was sent. If it was refused, the sale adds nothing.
- Undo takes back the last thing that was logged, even a sale, and can be repeated. An editor who gets the story back by an undo loses any later place on its ladder.
- An undone pitch's editor goes to the top, above any skipped editor whom they had passed.
- A pitch keeps the publication that the book gave when it was logged, even if it's backdated. One that was saved with none keeps what the book gave at the upgrade.
- A change to an editor's usual wait applies at once to every ladder, and to pitches that are already out with no deadline.
- An editor who isn't taking pitches keeps their place on a ladder but is skipped. A pitch that they already hold stays open.
- "Today" is the date on the writer's device. The server accepts any date that's today somewhere on Earth.
- A form suggests and allows the device's date from the moment that it opens. When that date changes, as on waking, the screen and any open form catch up within two seconds. A date that has been typed stays.
- A new story's last useful date can't have passed, but an existing story's can be moved into the past. All dates are from 2000 to 2099.
- The page advises the highest waiting editor who is taking pitches. A pitch can be logged to them or, under a warning, to a skipped editor who has nobody taking pitches above them. To pitch another, move them up.
- Entries can be backdated. A pitch can't be dated after the last useful date, but a refusal, a withdrawal or a sale can.
- A story is stale once its last useful date has passed, or once something has been logged for a later day. So it doesn't come back to life when its writer travels west. Their forms then suggest that later day too.
- A stale story stays in play while an editor still has it, so that its writer remembers to withdraw it.
- An editor's recent wait is the median of their last ten refusals and sales (the longer of the middle two), once there are three. Of answers on one day, the slower count as the later. It's pointed out when it's three days or more from the book's, but changes no ladder by itself. Deleting a story takes its pitches out of these figures.
- "Out now" changes as soon as a pitch is logged, and includes a disabled writer's pitches. Someone who watches the book may guess who pitched whom, though never what about.
- Escape or a click outside a dialog asks before it discards what was typed. Cancel doesn't ask. Unsaved typing is kept on the device for up to a day, or until a sign-out, and is quoted after a reload. A limit, a deadline or an entry's date isn't kept.

Limits and deadlines:
- A story may have a limit, and so may each waiting editor. An editor's own limit applies, whether it's longer or shorter than their usual wait. Otherwise the story's applies if it's shorter than that wait. A skipped editor still takes no time.
- A limit isn't an entry, so undo doesn't take one back. If it has been changed on another device, a screen that hasn't seen that can't overwrite it.
- An own limit follows a drag, and goes when its editor leaves the ranking, for whatever reason. Undoing their pitch brings back the one that they had when it was logged.
- A pitch may have a deadline, even one after the last useful date. If a limit applies, the form suggests the day sent plus that limit, and follows the day sent until the writer changes or clears the deadline.
- An answer is due on the deadline. With none, it's due after the usual wait, whatever the limits are.
- From the day after its deadline, a story's status is "Time's up", under "Your move". "Stale, still out" comes first.
- Any open pitch can be given a new deadline, earlier or later, even if it had none or the story is stale. It takes ten, besides the one that it was sent with. Repeating its current deadline is refused.
- A new deadline is an entry with no date of its own. Undo takes it back alone, and an out-of-date screen can't log it or undo it.
- A pitch's rung shows its current deadline, and its first if that differs, also after it ends. If it was sent with none, its first is the first that was logged.
- If a story is neither sold nor stale, and a waiting editor who is taking pitches has a turn that ends after the last useful date, the page offers the longest story limit with which none would, or says that there is none. Taking the offer leaves own limits and the open pitch alone.

Corrections:
- A writer can correct any pitch's day sent and, if it has ended, the day that it ended and its note. A late yes's day and note can be corrected too. That's so even if the story is sold or stale, or the editor isn't taking pitches. The editor, the publication, the deadlines and how a pitch ended can't be corrected.
- A form's changes are saved together or not at all. Everything that's worked out from them follows at once, including the editor's recent wait, and what they replaced isn't shown anywhere.
- A corrected day has to stay in order with the rungs on either side, which never move to make room. A pitch can't end after the next one was sent, or after a late yes.
- A day sent can't be moved past any deadline that its pitch has had, even one that a new deadline has replaced.
- A day can't be changed to one that hasn't come, nor a day sent to one after the last useful date. A day that's left alone isn't held to either.
- A correction isn't an entry, so undo doesn't take it back.
- A form is refused if its rung has been corrected, ended, given a deadline or undone since it opened, even if the rung was then put back as it was. A change to another rung doesn't stop it.
