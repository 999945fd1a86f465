# Reviews

## 2027-01-09, of 211edf6
Three bugs, all in what's only tested. I found no fault in counting ballots, in keeping choices
secret, or in handing over a round.

I tried the built server in Chromium, and ran scenes for what needs a clock or a bad network:
- Visitors, members and helpers on routes that aren't theirs, old invitations, a removed secretary,
  two tabs, Back after signing out, stale confirmations, and late or lost saves.
- Voting by ear, by keys and by touch, each step of handing over, odd names and choices, the print
  colors in each scheme, and the main screens at five widths in two text sizes.
- 1,000 members and 20 open questions, with every text at its limit. The slowest screen took under
  3 seconds, though a helper's list is then 35 MB before gzip. After 2,400 entries sent 12 at a time,
  half of them repeats, and a kill and a restart, the totals and the places were right.

I had no real voice, screen reader or printer.

### Bugs
1. **A name that differs only in its spacing can be listed twice, and is then counted twice.**
   - Input: add "J. R. Smith", and then "J.R. Smith", both with a vote. He votes for himself on the
     first line, and two helpers enter his answer on the second.
   - Right answer: the second name is refused. NOTES.md says so "whatever its capitals, its
     spacing", and SPEC.md says that nobody is ever counted twice.
   - What happened: both were added with no warning, and the result had 2 votes. "Mac Donald" and
     "MacDonald" were both accepted too, as were "Ann-Marie" and "Ann - Marie", "Işık" and "IŞIK",
     "O'Neil" and "OʻNeil" (U+02BB), and the choices "10am" and "10 am".
2. **A helper's search says that nobody is waiting, if the name is followed by a space.**
   - Input: Frank needs a visit from Ida. On Visits, she types "Frank " in "Find a member". A
     phone's keyboard adds that space when a suggested word is tapped.
   - Right answer: Frank is listed, as he is for "Frank", and as he is for "Frank " under People.
   - What happened: "Nobody of that name is waiting for you. The secretary can put a member down for
     visits." That's false, and she could leave without asking him. " Frank" does the same.
3. **Enter doesn't confirm a read-back after a click that misses the buttons.**
   - Input: Edith turns on reading aloud and picks "The gardens". The voice says "Press Yes, or the
     Enter key". She clicks 6 pixels above Yes, or on the words "Is that right?", and presses Enter.
   - Right answer: her vote is saved, as the voice promised. Escape still works after such a click,
     and a near miss is to be expected of someone with failing sight.
   - What happened: nothing was saved, shown or said, and a second Enter did nothing either. A
     helper's read-back does the same.

### For the owner to decide
I tried each of these. None breaks a rule, and README.md or NOTES.md names most, but each could hurt.
- **One press can wipe out a round.** "Make them a member" doesn't ask first, and making Hugh a
  helper again doesn't bring his places back. Taking away his sign-in, as for a new address, asks
  first but doesn't mention his round. Should both warn of it?
- **A hand-over can gain nothing, and can't be undone.** Handing Jo's 3 members to Ida, their other
  helper, freed all 3 places after a warning. This is the open question in NOTES.md.
- **A helper who has gone away can come back as someone's helper.** Kit's only place was for Gwen,
  who was off the list, so his round couldn't be handed over. When she asked for help again, she had
  Kit.
- **"Take your entry back and ask again" isn't always possible.** Gwen had one visit, and then said
  that she no longer needs a helper. Hugh took back his slip and couldn't ask again, and she left
  his list and the follow-up list with no answer. Should he be told first?
- **A slow double tap skips the read-back.** On a phone, Yes can appear just where the choice was.
  A second tap after 0.3 seconds was dropped, but one after 0.5 saved the vote. A member can vote
  again, but a helper can't take back a second entry. Should Yes wait longer?
- **One secretary can forge answers, even in real helpers' names.** By inviting new addresses on
  Jo's and Kit's lines, I entered a pair, 1 ms apart, that shows as confirmed by Jo and Kit. I
  replaced Edith's own vote in the same way. The result showed neither.
- **A vote in the wrong name can't be struck out after the close,** and "Close now" doesn't mention
  votes whose sign-ins have gone. Should it?
- **Totals can give away the other helper's entry.** Hugh became secretary, and the closed question
  showed him "1 hidden, as you were a helper" below "A concert: 1 vote".

### Looks only
In the largest text, a question's table breaks its headings into "Answ er" and "He lp er s" at 1280
pixels. On a phone, "Featherstonehaugh" makes that table and the one under People scroll sideways.

## 2027-01-09, a second look, of 16e21e1
Three new bugs, all in what's only tested. Again I found no fault in counting or in keeping choices
secret. The code is the same as in the review above, whose bugs are still open.

I looked where that review didn't, with the built server and Chromium:
- Voting by keys that are pressed twice, the number pad, coming back with reading aloud left on, and
  a session that ends during the read-back, after which the same member or another signs in.
- Two edits of one draft or one person, leaving a form and coming back, closing times at both clock
  changes, invitations that are resent or reused, and a connection that drops just after a save.
- Printing a sheet and the follow-up list to PDF, high-contrast mode, and plain HTTP by a local name.
- README.md's steps for starting it, adding a secretary by ADMIN_EMAIL, and upgrading the data of
  two earlier releases, which kept their votes, results and sessions.
- 260 questions for 100 members, with own votes racing both helpers' entries. After a kill, the
  release started in under a second, and all 260 results matched my own tally.

I had no real voice, screen reader or printer, so I recorded what the page asked the browser to say,
and its answer. `stet deploy` lacks a tool here, so I couldn't try Docker or a backup.

### Bugs
1. **A double press of Enter saves an answer with no read-back.**
   - Input: with reading aloud on, Edith tabs to "The gardens" and presses Enter twice, 0.06 or 0.15
     seconds apart, as an unsteady hand does. The key is let go in between.
   - Right answer: the read-back waits for her, as it does after a double click or a held key.
     NOTES.md says that it shows and says whose vote it is "before anything is saved".
   - What happened: the vote was saved. The voice went from the question straight to "Thank you",
     and never said her name or "Is that right?". A helper's second entry was saved in the same way,
     and that can't be taken back.
2. **Reading aloud is silent when a member comes back, though it shows as on.**
   - Input: Edith presses "Read aloud to me". Later she opens the site in a new tab, still signed in.
   - Right answer: she's greeted by name and told to press Start voting, as NOTES.md says. A browser
     may wait for a first press before it speaks, but she should then hear it, or be told what to do.
   - What happened: Chromium refused the speech as "not-allowed". The page showed nothing of that,
     and didn't try again after a click on it. Its button said "Stop reading aloud". "Read it again"
     works, if she can find it. A question that's reloaded or opened by a link is silent too. A
     sign-in lasts a year, so this is how most visits begin.
3. **Started as README.md says, an invitation's link opens a blank page.**
   - Input: start it by `stet run --watch`, as under "Starting it". Invite a helper, and open the
     link that's printed in the terminal.
   - Right answer: "Choose a password", since README.md sends a newcomer this way to get helpers.
   - What happened: the link is to port 8080, where the page stayed blank, with no message. The same
     link showed the form once I changed 8080 to 8081. The built server's links work.

Two bugs of the review above have other ways in, which their fixes should cover:
- **Its bug 2:** a member who was added as "Ann  Lee", with two spaces, looks like "Ann Lee", but a
  helper's search for that finds nobody. And " Zed Young" comes first on lists that go by name.
- **Its bug 3:** Enter also goes dead if Edith presses "Larger" once more at the largest size.

### For the owner to decide
I tried each of these. None breaks a rule.
- **A second press changes a different member.** After "Not at home", "Hand back" or "Remove", the
  next member's button slides under the pointer, and nothing says what was done. Pressing again
  after 0.8 seconds marked, handed back or freed that member too. A false "Not at home" has no undo.
- **The printed follow-up list tells helpers who disagreed,** if it's handed round. That part says
  not to show them, but it shares a page with who needs a visit. Should it have a page of its own?
- **"Close now" can leave out its warning.** A first visit that was entered while the secretary was
  being asked didn't add the words about an answer that won't count.
- **The voice leaves out asking for help, and closing times.** It never mentions "Ask for a helper",
  and said nothing when Edith, who had no helpers yet, pressed "I no longer need a helper".
- **When a session ends at the read-back, the screen is hidden, but the voice isn't.** It says
  "Please sign in", and then her name, her choice and "Press Yes", though there's no Yes to press.
- **A half-written question with three choices has to be typed again** after a look at another
  screen and Back. The form is empty, and its words are only quoted in a notice.
- **Two secretaries who change a draft's choices have to choose blind.** The second is offered "Keep
  mine" or "Use theirs", and isn't shown theirs.

### Looks only
In high-contrast mode, the bars in a result are all empty. On a phone in the largest text, a lost
connection's notice covers most of the words that say that a vote wasn't saved.
