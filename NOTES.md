# Notes

## Rules that must always hold
1. An answer that helpers entered counts only when two different helpers entered the same choice.
2. Neither helper is shown the other's entry, or told whether the two agreed. What can be worked out
   from totals, or from being asked to visit again, is outside this rule.
3. A member's own vote always replaces an assisted one, whichever came first.
4. Nobody is counted twice on a question.
5. A member's own vote is cast or changed only from their own sign-in. It's removed only by a
   secretary, while its question is open, and never while the sign-in that cast it is in place.
   Every answer is from someone who has a vote, and is one of the question's choices.
6. A helper enters answers only in their own name, and never for themselves.
7. Nobody can change a helper's entry. It can only be taken back by that helper before the second
   visit, or thrown away when the secretary starts the visits again.
8. Once a question has opened, its words and its choices never change.
9. Votes and entries are taken only while a question is open. A closed question never opens again.
10. Nobody sees any totals until the question has closed.
11. Only the secretary writes questions and keeps the list of people.
12. Every vote that's struck out is counted in that question's result as struck out, and for no
    choice.
13. A member has two helpers at most. They're different people, each is a helper now, and neither is
    that member.
14. A round is only a plan. Places and "Not at home" never change a ballot, or whether an entry is
    accepted, so any helper can enter any answer that's due.
15. Nothing on a round, a sheet or the Rounds screen depends on a saved choice, or on whether two
    entries agreed.
16. Only a secretary can hand over a round.
17. Handing over a helper's round takes a place from nobody but that helper, and gives one to nobody
    but the helper who was chosen.
18. No answer is saved from the page until its read-back has been shown for a second, and is then
    confirmed. A press that begins in that second is dropped, even if it's held until later. The
    second begins again when the read-back comes back from behind the sign-in form.
19. No name is accepted that differs from someone else's only in its spacing.
20. Extra spaces never hide a member from a search. Every search for a name ignores spaces, so
    "MacDonald" finds "Mac Donald", and a search of only spaces shows everyone.

### Who may see and do what
| Who | May | May see |
|-|-|-|
| A visitor | Sign in, or reset a password. Nobody joins by themselves | Nothing |
| Anyone signed in | Change their password | The results of closed questions |
| Anyone who has a vote | Vote, change their vote, and ask for a helper's visits | The open questions, their own vote, how far their own visits have got, and who their helpers are |
| A helper | Enter a member's answer, and take it back. Take a free place, and hand back their own. Say that a member wasn't at home | The members who want help or have had a visit, how to reach them, whether each still needs a visit, who their helpers are, and who last called when they weren't at home. Their own sheet |
| The secretary | Write, open, close and withdraw questions. Keep the list of people, and give out sign-ins and roles. Start a member's visits again. Strike out a vote whose sign-in has been taken away. Fill, free and share out places, and hand over a round | Who has voted, who needs a visit, whose helpers disagreed, and who those helpers were. Every round, and every helper's sheet |

## Other rules
These are the ones that neither SPEC.md nor README.md gives.

### Seeing, hearing and keys
- Text size and colors stay on the device, but reading aloud is turned off by signing out.
- Reading aloud greets a voter by name on their first screen.
- Enter, Escape and the number keys do what the voice says after a click that misses, for members and
  helpers alike. Enter presses any other button or link that has been tabbed to, and does nothing on
  Larger or Smaller at its limit. Keys typed into the sign-in form never reach the ballot behind it.
- If the browser refuses to speak, the screen scrolls to "Tap the screen or press the space bar to
  hear this". The next click or key removes those words and does its usual job, and the screen is
  then read once. They come back if the browser still refuses, as it may after Escape.

### People and sign-ins
- Having a vote is separate from a role, so a helper or a secretary may have one too.
- A name is saved as it was typed. A list that goes by name treats any gap as one space, and ignores
  those at the ends.
- Two people whom an earlier release listed under one name can each keep theirs, exactly as it's
  typed. Any change to it has to be to a name that's free.
- Nobody is deleted. For someone who leaves, the secretary takes away their vote and their sign-in.
  Answers that they gave, or entered as a helper, still count.
- Signing in lasts a year on that device.
- Someone whose sign-in is replaced is still the same voter and the same helper.
- Before taking away a sign-in, the secretary is told how many votes it has cast on open questions,
  and that they count unless they're struck out.
- A secretary can't demote themselves, or take away their own sign-in.

### Questions and results
- A question has two to six different choices. One that an earlier release let have two alike keeps
  them, though a draft's words can't be saved again until they differ.
- A question closes at a time that the secretary sets, at most a year ahead, and can move while it's
  open. The close is saved within moments of that time.
- A withdrawn question is never counted. Only a draft can be deleted.
- A tie is shown as a tie, and left to the club.
- A result shows and reads aloud the number of votes struck out only if there were any.

### Visits
- The secretary can't act as a helper, because the secretary is told whether two entries agreed.
- A first visit is only for a member who is down as wanting help. A second can follow any first.
  Neither can be made to a member who has cast their own vote.
- A helper can skip a question that a member won't answer. Nothing is saved, so the member stays on
  the lists for that one.
- After both visits, a member is told only that they've been made, since a helper often reads that
  screen. The question isn't among those waiting for their vote, though they can still vote on it.
- The secretary starts a member's visits again to settle a disagreement, or if the member has changed
  their mind. Helpers come again only if that member still has a vote and wants help, and the
  secretary is told so first.

### Striking out
- Strike out is on each open question's screen. It asks first, by name, and says if it will bring
  back an earlier vote. That one can be struck out in turn.
- A strike is refused if the vote has been replaced since the secretary pressed Strike out.

### Rounds
- The Rounds screen has the members with a free place first, and then goes by name. A helper's number
  counts only the members on that list.
- Neither of a member's two places comes first. Places last from one question to the next. They're
  kept while a member is off the list, but none can be filled then.
- Someone who has been invited as a helper can have a place before they've chosen a password. The
  entries of someone who stops being a helper stand.
- "Share out" goes through the members in the order that they were added, and a tie between helpers
  goes to the one who was added first. It's refused if nobody is ticked, or if someone who is ticked
  is no longer a helper.
- "Hand over" is beside each helper who has members, and offers every other helper. It asks first,
  with both names and the number, and moves the places that the helper has when the secretary says
  yes. Afterward it says how many members were gained, and how many were left with a free place.
  Each of these numbers counts only the members on the list.
- A helper whose round is handed over is still a helper, and their entries and "Not at home" calls
  stay in their name. One who takes over a member whom they've already asked gets the place, but that
  second visit is still for someone else to make.
- A member who wants help sees and hears their helpers' names on their first screen.
- A helper's list has the members who need a visit from them under "Your round", "Need a helper" and
  "On other rounds". Their first screen has the numbers under the first two. Within a heading, it
  goes by the soonest closing time that this helper still has to ask about, and then by name.
- A line says whether it's a first or a second visit, or how many questions need each. Only those
  under "Your round" have "Hand back".
- Only the latest "Not at home" is kept. It puts the member last under their heading for every
  helper, after those who were missed earlier. Taking back the entry that cleared it doesn't bring it
  back.
- A sheet is in the same order as "Your round", and has the questions that this helper still has to
  ask each member. It prints in large black type on white, with no menus or buttons, and no member is
  split across pages.
