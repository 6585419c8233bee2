# Reviews

## January 8, 2027, after "Put a date right"
**No bug found.** Four things are for the owner to decide.

### What was tried
All of it ran against the built server, and the page ran in Chromium.
- **8,000 random steps on 40 stories,** with four kills and restarts. A separate model agreed on each of 2,863 corrections (2,118 accepted), on both of the book's figures, and on the turns that the page then showed.
- **Strangers and races.** A coordinator's and an admin's corrections of someone else's story, a visitor's read, rungs that don't exist, inviting an address that's taken, and six corrections of one rung at once.
- **The Correct form.** Dates typed key by key, a half-typed year, notes of 500 and 501 characters, markup in a note, double clicks, Escape, Back, a reload, two tabs, a slow or dead network, a restart, a story deleted meanwhile, the time zones at +14 and -11, and widths from 320 px.
- **Other forms and undo,** left open while another device changed the story.
- **Leaving a device.** A sign-out in another tab, a session that ends with a form open, and someone else then signing in. No story showed.
- **Size.** With 2,000 stories, each with 8 refusals and 5,000 characters of notes, the list opens in about 3 seconds.

### For the owner to decide
1. **Should a wrong deadline be correctable too?** It can block the correction of a day sent, and the form's own suggestion makes that likely. With a story limit of 3 days, log a pitch to Mara as January 7, 2026, meaning 2027. The form fills in a deadline of January 10, 2026. Log her refusal on January 8, 2027, and her rung says "Refused after 366 days". Correcting the day sent to 2027 is refused: "It can't be sent after a deadline that you gave, January 10, 2026." The only way out is to undo everything back to that pitch and type it in again, which is what the ticket set out to end. A deadline that was replaced blocks it too, even when the rung no longer shows it. NOTES.md gives this rule.
2. **Should the recent wait count answers, or writers?** It's shown once there are three answers, even if two are the reader's own. Ann's refusal after 11 days was Otto's only answer, so the book showed no figure. Bo logged two made-up refusals, after 0 and 300 days, and read Ann's 11. That names neither her nor her subject. One writer can also set the figure for everyone: five refusals after 365 days took Pia's from 2 days to 365, and no coordinator can remove them.
3. **Should the list of stories cope with all that the limits allow?** Give each story 50 refusals with notes of 500 emoji, and 5,000 emoji of its own notes. The list opens with 900 such stories. With 1,000, half of what a writer may keep, the server answers 507 and the first screen says only "Something went wrong." A story still opens by its address, but the page has no way to reach one and delete it. No real writer is likely to come near this.
4. **Should undoing a late yes give back that editor's waiting place?** Put Mara on the ladder again with her own limit of 2 days, log her late yes by mistake, and undo it. She's off the ladder and her limit is gone, so both have to be entered again. NOTES.md gives this rule.
