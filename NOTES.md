# Notes

## Open questions
None.

## Rules that must always hold
1. An answer that helpers entered counts only when two different helpers entered the same choice.
2. Neither helper is shown the other's entry, or told whether the two agreed. What can be worked out
   from totals, or from being asked to visit again, is outside this rule.
3. A member's own vote always replaces an assisted one, whichever came first.
4. Nobody is counted twice on a question.
5. A member's own vote is cast or changed only from their own sign-in. It's removed only by a
   secretary, while its question is open, and never while the sign-in that cast it is in place.
   Every answer is from someone who has a vote, and is one of the question's choices.
6. A helper enters answers only in their own name, and never for themselves.
7. Nobody can change a helper's entry. It can only be taken back by that helper before the second
   visit, or thrown away when the secretary starts the visits again.
8. Once a question has opened, its words and its choices never change.
9. Votes and entries are taken only while a question is open. A closed question never opens again.
10. Nobody sees any totals until the question has closed.
11. Only the secretary writes questions and keeps the list of people.
12. Every vote that's struck out is counted in that question's result as struck out, and for no
    choice.
13. A member has two helpers at most. They're different people, each is a helper now, and neither is
    that member.
14. Places and "Not at home" never change a ballot, or whether an entry is accepted.
15. Nothing on a round, a sheet or the Rounds screen depends on a saved choice, or on whether two
    entries agreed.
16. Only a secretary can hand over a round.
17. Handing over a helper's round takes a place from nobody but that helper, and gives one to nobody
    but the helper who was chosen.
18. No answer is saved from the page until its read-back has been shown for a second, and is then
    confirmed.
19. No name is accepted that differs from someone else's only in its spacing.
20. Extra spaces never hide a member from a search.

## Who may see and do what
| Who | May | May see |
|-|-|-|
| A visitor | Sign in, or reset a password. Nobody joins by themselves | Nothing |
| Anyone signed in | Change their password | The results of closed questions |
| Anyone who has a vote | Vote, change their vote, and ask for a helper's visits | The open questions, their own vote, how far their own visits have got, and who their helpers are |
| A helper | Enter a member's answer, and take it back. Take a free place, and hand back their own. Say that a member wasn't at home | The members who want help or have had a visit, how to reach them, whether each still needs a visit, who their helpers are, and who last called when they weren't at home. Their own sheet |
| The secretary | Write, open, close and withdraw questions. Keep the list of people, and give out sign-ins and roles. Start a member's visits again. Strike out a vote whose sign-in has been taken away. Fill, free and share out places, and hand over a round | Who has voted, who needs a visit, whose helpers disagreed, and who those helpers were. Every round, and every helper's sheet |

## Other rules
- A member needs no email address and no sign-in. Helpers can do it all with them.
- Signing in lasts a year on that device. Text size and colors stay on the device, but reading aloud
  is turned off by signing out.
- Reading aloud greets a voter by name on their first screen. Each read-back shows and says whose
  vote or answer it is, before anything is saved.
- A press that begins in a read-back's first second is dropped, even if it's held until later. That
  second begins again when the read-back comes back from behind the sign-in form.
- Enter, Escape and the number keys do what the voice says after a click that misses, for members and
  helpers alike. Enter presses any other button or link that has been tabbed to, and does nothing on
  Larger or Smaller at its limit. Keys typed into the sign-in form never reach the ballot behind it.
- If the browser refuses to speak before a press, any screen that reads aloud says "Tap the screen or
  press the space bar to hear this", and scrolls to those words. The next click or key removes them
  and does its usual job, and the screen is then read once. They come back if the browser still
  refuses, as it may after Escape.
- A device with no English voice of its own still reads aloud.
- Having a vote is separate from a role, so a helper or a secretary may have one too.
- Two people who were already listed under what now counts as one name can each keep theirs, exactly
  as it's typed. Any change to it has to be to a name that's free. A question that already has two
  such choices keeps them, though a draft's words can't be saved again until they differ.
- A name is saved as it was typed. Every search for a name ignores spaces, so "MacDonald" finds "Mac
  Donald", and a search of only spaces shows everyone. A list that goes by name treats any gap as one
  space, and ignores those at the ends.
- Nobody is deleted. For someone who leaves, the secretary takes away their vote and their sign-in.
  Answers that they gave, or entered as a helper, still count.
- Each person has one sign-in at most. If it's replaced, they're still the same voter and the same
  helper. The new sign-in may replace the old one's vote, but isn't shown what that was.
- Taking away a sign-in strikes nothing out. The secretary is first told how many votes it has cast
  on open questions, and that they count unless they're struck out.
- Strike out is on each open question's screen. It asks first, by name, and never shows a choice.
- After a strike, the ballot is as if that sign-in had never voted. Helpers' entries stand.
- A strike brings back the vote that it had replaced. That one counts again, and can be struck out
  in turn. The secretary is told so first.
- A strike is refused if the vote has been replaced since the secretary pressed Strike out.
- The secretary is trusted, and needs no second approval for anything.
- A secretary can demote another, or take away their sign-in, but can't do either to themselves.
- The secretary can't act as a helper, because the secretary is told whether two entries agreed. A
  helper may become secretary, but isn't told that about the visits that they made.
- A first visit is only for a member who is down as wanting help. A second can follow any first.
- There's no minimum time between visits. A clock can't tell whether two helpers asked apart, and a
  wait would lose votes near the close.
- Nothing can stop a helper from voting on a member's own device.
- A helper can skip a question that a member won't answer. Nothing is saved, so the member stays on
  the lists for that one.
- After both visits, a member is told only that they've been made, since a helper often reads that
  screen. The question isn't among those waiting for their vote, though they can still vote on it.
- Helpers can't enter an answer for a member who has cast their own vote.
- A question has two to six different choices. It closes at a time that the secretary sets, at most
  a year ahead, and can move while it's open.
- Closing is saved, within moments of its time, and the totals wait for that. Setting the server's
  clock back doesn't reopen a question, so one that a fast clock closed early stays closed.
- Starting again settles a disagreement, by throwing away both entries. There's no third helper.
- The secretary can also start visits again for a member who has changed their mind. Helpers come
  again only if that member still has a vote and wants help, and the secretary is told so first.
- A withdrawn question is never counted. Only a draft can be deleted.
- A result shows and reads aloud how many votes were struck out, if any were.
- A tie is shown as a tie, and left to the club.

### Rounds
- The Rounds screen lists each voter who wants help, or still needs a second visit on an open
  question. Those with a free place come first, and then it goes by name. A helper's number counts
  only these members.
- Each has two places, and neither comes first. Places last from one question to the next. They're
  kept while a member is off that list, but none can be filled then.
- Someone who has been invited as a helper can have a place before they've chosen a password.
- Someone who stops being a helper, or whose sign-in is taken away, loses their places at once. So
  does someone who is invited again in another role. Their entries stand.
- "Share out" goes through the members in the order that they were added. Each free place goes to the
  ticked helper who then has the fewest members, of those who may have it, and a tie goes to the one
  who was added first. It moves nobody, and says how many members still have a free place. It's
  refused if nobody is ticked, or if someone who is ticked is no longer a helper.
- "Hand over" is beside each helper who has members, and offers every other helper. It asks first,
  with both names and the number. It moves all the places that the helper has when the secretary says
  yes, including those kept for members who are off the list, and says how many members on the list
  the other has gained.
- A place that the chosen helper can't have, by rule 13, is freed, so that the member shows as
  needing a helper. It isn't counted as gained. The secretary is told how many members on the list
  that affects, both before and after.
- Handing over is refused if the chosen helper is the same one or is no longer a helper, or if the
  first has no members on the list, even when places are kept for them off it.
- A helper whose round is handed over is still a helper, and their entries and "Not at home" calls
  stay in their name. One who takes over a member whom they've already asked gets the place, but that
  second visit is still for someone else to make.
- A member who wants help sees and hears their helpers' names on their first screen.
- A helper's list has the members who need a visit from them under "Your round", "Need a helper" and
  "On other rounds". Their first screen has the numbers under the first two. Within a heading, it
  goes by the soonest closing time that this helper still has to ask about, and then by name.
- "Hand back" is only on the lines under "Your round", and there's no fourth heading for a helper's
  other members. A helper who is going away asks the secretary to hand over their round.
- A line says whether it's a first or a second visit, or how many questions need each.
- A round is only a plan. Any helper can enter any answer that's due, whoever has the places.
- "Not at home" is for any member who needs a visit from that helper, and isn't a visit. Only the
  latest call is kept. It puts the member last under their heading for every helper, after those who
  were missed earlier. It goes when a helper next enters an answer for them, or after seven days,
  and taking that entry back doesn't bring it back.
- A sheet has just the members under "Your round", in the same order, each with the questions that
  this helper still has to ask. It prints in large black type on white, with no menus or buttons,
  and no member is split across pages.
