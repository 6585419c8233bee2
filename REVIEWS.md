# Reviews

Nothing below is still open, except the overlapping dates. NOTES.md has the rules that the owner chose.

## January 8, 2027, a second review
**Two bugs found,** of which the second is slight. Three more things are for the owner to decide, and the four in the review below are still open.

### Bugs
1. **For up to a minute after a device wakes, the page goes by the day that it fell asleep, and logs entries on that day.**
   - Input: Mara was pitched on January 4. Leave the list of stories open on January 7, and wake the device on January 8. Open the story, press "Refused", and log it with the suggested day. Then, with a story limit of 2 days, log the pitch to Noor as suggested.
   - Right answer: both are dated January 8, and Noor's deadline is January 10. NOTES.md says that "today" is the date on the writer's device.
   - What it did: it saved both as January 7, with no warning, and Mara's rung says "Refused after 3 days". Noor's deadline was saved as January 9, which a correction can't change. Typing January 8 was refused: "Value must be 01/07/2027 or earlier." The list was headed "Thu, Jan 7, 2027", and a story last useful that day was still "Ready to pitch", with "time to try 1 of 4 waiting". The page caught up 59 seconds after waking, and the entries stayed wrong. After three days asleep, a refusal was three days early.
   - How it was seen: in Chromium, and not on a real sleeping device. The tab was hidden and frozen, the browser's wall clock was moved on while its timers weren't, as in a suspend, and the tab was shown again. The page's own `new Date()` then gave January 8. Replacing `Date` in the page shows it too.
2. **A Turkish name can be in the book more than once for a publication.**
   - Input: add the editor "İpek Işık" at Bianet, and then "İPEK IŞIK" and "ipek ışık" at Bianet.
   - Right answer: the last two are refused. NOTES.md says that the book has each name only once for a publication, "however it's capitalized".
   - What it did: it listed all three, and an editor can't be removed. "José" and "JOSÉ", and "Weiß" and "WEISS", are rightly taken as the same.

### What was tried
All of it ran against the built server, and the page ran in Chromium.
- **Accounts.** Inviting twice, disabling and canceling an invitation, old links, a changed password with other sessions open, two admins demoting each other at once, a demotion with People open, and 1,200 members.
- **Mail.** A relay that's down, a restart with invitations unsent, and a refused address beside a good one.
- **The book.** Two coordinators editing one entry, names that are nearly the same, odd email addresses, and searching, sorting and picking among 600 editors.
- **Ranking.** Moves by mouse, keys and touch, a drag while another device removes or pitches an editor, a move and a pitch with the server down, and double clicks and taps.
- **The pitch, limit and story forms.** Half-typed dates, odd numbers, the suggested deadline, a form left open over midnight, markup and blank lines in notes, and six browser languages.
- **Saved data.** Eight stops and kills under eight callers at once lost nothing that had been acknowledged. A log that's cut short, emptied, removed or has a bit flipped stops the server with a message. A second server on the same folder is refused, and a linked folder works.
- **Not tried:** backups, since `stet deploy docker` needs one of Stet's extra tools, which this machine lacks.

### For the owner to decide
1. **Should disabling an admin end the invitations that they sent?** An admin invited a second address as an admin, and was then disabled. The link still worked, and the new admin enabled the old one again. The invitation is listed under People and can be canceled, but nothing says who sent it.
2. **Should a sale keep its editor's name, as it keeps the publication?** When Noor left Fieldnotes, a coordinator typed her successor's name over hers. A story that Noor had bought then said "Sold to Quinn at Fieldnotes", and the form gave no warning. README.md says that names follow the book.
3. **Should "Out now" drop the pitches of a writer who has left?** A disabled writer's 300-day-old pitch still counts against Pia, and only that writer can end it. NOTES.md gives this rule.

One blemish: in a window about 900 to 960 px wide, the dates over a ladder's calendar overlap.

## January 8, 2027, after "Put a date right"
**No bug found.** Four things are for the owner to decide.

### What was tried
All of it ran against the built server, and the page ran in Chromium.
- **8,000 random steps on 40 stories,** with four kills and restarts. A separate model agreed on each of 2,863 corrections (2,118 accepted), on both of the book's figures, and on the turns that the page then showed.
- **Strangers and races.** A coordinator's and an admin's corrections of someone else's story, a visitor's read, rungs that don't exist, inviting an address that's taken, and six corrections of one rung at once.
- **The Correct form.** Dates typed key by key, a half-typed year, notes of 500 and 501 characters, markup in a note, double clicks, Escape, Back, a reload, two tabs, a slow or dead network, a restart, a story deleted meanwhile, the time zones at +14 and -11, and widths from 320 px.
- **Other forms and undo,** left open while another device changed the story.
- **Leaving a device.** A sign-out in another tab, a session that ends with a form open, and someone else then signing in. No story showed.
- **Size.** With 2,000 stories, each with 8 refusals and 5,000 characters of notes, the list opens in about 3 seconds.

### For the owner to decide
1. **Should a wrong deadline be correctable too?** It can block the correction of a day sent, and the form's own suggestion makes that likely. With a story limit of 3 days, log a pitch to Mara as January 7, 2026, meaning 2027. The form fills in a deadline of January 10, 2026. Log her refusal on January 8, 2027, and her rung says "Refused after 366 days". Correcting the day sent to 2027 is refused: "It can't be sent after a deadline that you gave, January 10, 2026." The only way out is to undo everything back to that pitch and type it in again, which is what the ticket set out to end. A deadline that was replaced blocks it too, even when the rung no longer shows it. NOTES.md gives this rule.
2. **Should the recent wait count answers, or writers?** It's shown once there are three answers, even if two are the reader's own. Ann's refusal after 11 days was Otto's only answer, so the book showed no figure. Bo logged two made-up refusals, after 0 and 300 days, and read Ann's 11. That names neither her nor her subject. One writer can also set the figure for everyone: five refusals after 365 days took Pia's from 2 days to 365, and no coordinator can remove them.
3. **Should the list of stories cope with all that the limits allow?** Give each story 50 refusals with notes of 500 emoji, and 5,000 emoji of its own notes. The list opens with 900 such stories. With 1,000, half of what a writer may keep, the server answers 507 and the first screen says only "Something went wrong." A story still opens by its address, but the page has no way to reach one and delete it. No real writer is likely to come near this.
4. **Should undoing a late yes give back that editor's waiting place?** Put Mara on the ladder again with her own limit of 2 days, log her late yes by mistake, and undo it. She's off the ladder and her limit is gone, so both have to be entered again. NOTES.md gives this rule.
