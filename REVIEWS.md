# Reviews

## 2027-01-09, of 211edf6
Three bugs, all in what's only tested. I found no fault in counting ballots, in keeping choices
secret, or in handing over a round.

I tried the built server in Chromium, and ran scenes for what needs a clock or a bad network:
- Visitors, members and helpers on routes that aren't theirs, old invitations, a removed secretary,
  two tabs, Back after signing out, stale confirmations, and late or lost saves.
- Voting by ear, by keys and by touch, each step of handing over, odd names and choices, the print
  colors in each scheme, and the main screens at five widths in two text sizes.
- 1,000 members and 20 open questions, with every text at its limit. The slowest screen took under
  3 seconds, though a helper's list is then 35 MB before gzip. After 2,400 entries sent 12 at a time,
  half of them repeats, and a kill and a restart, the totals and the places were right.

I had no real voice, screen reader or printer.

### Bugs
1. **A name that differs only in its spacing can be listed twice, and is then counted twice.**
   - Input: add "J. R. Smith", and then "J.R. Smith", both with a vote. He votes for himself on the
     first line, and two helpers enter his answer on the second.
   - Right answer: the second name is refused. NOTES.md says so "whatever its capitals, its
     spacing", and SPEC.md says that nobody is ever counted twice.
   - What happened: both were added with no warning, and the result had 2 votes. "Mac Donald" and
     "MacDonald" were both accepted too, as were "Ann-Marie" and "Ann - Marie", "Işık" and "IŞIK",
     "O'Neil" and "OʻNeil" (U+02BB), and the choices "10am" and "10 am".
2. **A helper's search says that nobody is waiting, if the name is followed by a space.**
   - Input: Frank needs a visit from Ida. On Visits, she types "Frank " in "Find a member". A
     phone's keyboard adds that space when a suggested word is tapped.
   - Right answer: Frank is listed, as he is for "Frank", and as he is for "Frank " under People.
   - What happened: "Nobody of that name is waiting for you. The secretary can put a member down for
     visits." That's false, and she could leave without asking him. " Frank" does the same.
3. **Enter doesn't confirm a read-back after a click that misses the buttons.**
   - Input: Edith turns on reading aloud and picks "The gardens". The voice says "Press Yes, or the
     Enter key". She clicks 6 pixels above Yes, or on the words "Is that right?", and presses Enter.
   - Right answer: her vote is saved, as the voice promised. Escape still works after such a click,
     and a near miss is to be expected of someone with failing sight.
   - What happened: nothing was saved, shown or said, and a second Enter did nothing either. A
     helper's read-back does the same.

### For the owner to decide
I tried each of these. None breaks a rule, and README.md or NOTES.md names most, but each could hurt.
- **One press can wipe out a round.** "Make them a member" doesn't ask first, and making Hugh a
  helper again doesn't bring his places back. Taking away his sign-in, as for a new address, asks
  first but doesn't mention his round. Should both warn of it?
- **A hand-over can gain nothing, and can't be undone.** Handing Jo's 3 members to Ida, their other
  helper, freed all 3 places after a warning. This is the open question in NOTES.md.
- **A helper who has gone away can come back as someone's helper.** Kit's only place was for Gwen,
  who was off the list, so his round couldn't be handed over. When she asked for help again, she had
  Kit.
- **"Take your entry back and ask again" isn't always possible.** Gwen had one visit, and then said
  that she no longer needs a helper. Hugh took back his slip and couldn't ask again, and she left
  his list and the follow-up list with no answer. Should he be told first?
- **A slow double tap skips the read-back.** On a phone, Yes can appear just where the choice was.
  A second tap after 0.3 seconds was dropped, but one after 0.5 saved the vote. A member can vote
  again, but a helper can't take back a second entry. Should Yes wait longer?
- **One secretary can forge answers, even in real helpers' names.** By inviting new addresses on
  Jo's and Kit's lines, I entered a pair, 1 ms apart, that shows as confirmed by Jo and Kit. I
  replaced Edith's own vote in the same way. The result showed neither.
- **A vote in the wrong name can't be struck out after the close,** and "Close now" doesn't mention
  votes whose sign-ins have gone. Should it?
- **Totals can give away the other helper's entry.** Hugh became secretary, and the closed question
  showed him "1 hidden, as you were a helper" below "A concert: 1 vote".

### Looks only
In the largest text, a question's table breaks its headings into "Answ er" and "He lp er s" at 1280
pixels. On a phone, "Featherstonehaugh" makes that table and the one under People scroll sideways.
