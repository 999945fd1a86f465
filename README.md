# Read Back to Me

A large-print ballot for a club of people with failing sight.

- **Members** answer one large question at a time, and their name and their choice are read back before it's saved. The page has four text sizes and three color schemes, reads itself aloud, and takes number keys. One who wants help is told who will call.
- **Helpers** ask a member who wants help, and enter the answer. It counts once a different helper, who isn't shown the first entry, has entered the same. That member needs no email or device. Each helper has a round of their own, which they can print. They can take on a member, hand one back, and say that one wasn't at home.
- **The secretary** writes the questions, keeps the list of people, and gets a list to print of who needs a visit and whose answers disagreed. Under Rounds, they give each member two helpers, one at a time or by sharing out, and can hand one helper's whole round over to another. If someone votes in the wrong name, the secretary takes away that sign-in and strikes the vote out. Totals appear when a question closes, with the number that were struck out.

NOTES.md has the rules, and any open question.

## Limits
- **The secretary is trusted.** One secretary alone can list a person under two names, make up two helpers and enter a pair as both, or throw away a confirmed pair. They can take away a member's sign-in and strike out a rightful vote, which the result counts as struck out. Or they can give that member's sign-in to themselves and replace the vote, which the result doesn't show.
- **A vote in the wrong name counts until it's struck out,** and that can't be done after the close. The app can't tell which votes those are. It only says the member's name before each is saved.
- **Totals can give a choice away,** as when everyone agrees. A helper who becomes secretary can take the answers that they see were counted from a closed question's total, and so tell how many of their own pairs agreed. With one such pair, that can give away the other helper's entry.
- **Being asked to visit again is a hint** that two helpers disagreed, though only about entries that no longer count. There's no third helper, since with two choices a third answer always matches one of the first two.
- **Both visits can be moments apart.** The secretary sees who made each, and when.
- **A helper who holds a member's device is that member,** and can read or cast their own vote with no second visit. If the member is also a secretary, that device shows whose helpers disagreed.
- **A round is only a plan.** Nothing stops another helper from making the visit. Sharing out moves nobody, so a new helper gets members only as places come free, or by taking over a round.
- **Handing over can leave places free.** Nobody can be both of a member's helpers, or their own, so such a place is freed, and the secretary is told first. Handing back isn't an undo, since it moves the second helper's own members too.
- **A sheet is as old as its date,** and has members' addresses on it. A member who has more questions than fit on one page, which is about a dozen, has to run on to the next.
- **Reading aloud may use an online voice,** on a device with no English one of its own. The member's name and choice, and their helpers' names, are then sent to the browser's maker.

## Starting it
It needs Node 22.15 or later.

    ADMIN_EMAIL=you@example.com ADMIN_PASSWORD='a long password' stet run --watch

Open http://127.0.0.1:8081, and sign in with those as the secretary. Under People, add some members and invite two helpers, whose invitations are printed in the terminal. Share out the members under Rounds. Then write a question and open it. With no settings the server starts too, but nobody can sign in.

    stet test     # runs the tests, some of which need Chromium
    stet prove    # proves the claims

## What's proved, and what's only tested
| Proved | Where that stops. These are only tested |
|-|-|
| A member's own vote is what their ballot counts for. Without one, it counts for a choice exactly when two different helpers entered that choice. | That the page sends the choice that was pressed. |
| A vote, an entry, a take-back, a fresh start or a strike is accepted exactly when it's allowed, and changes only that member's ballot. | That a valid change to a question, a person or a sign-in is accepted. |
| A strike takes out just the vote of the sign-in that it names. The helpers' entries stand, and any vote that it had replaced counts again. The secretary's lists mark exactly the votes whose sign-ins have gone, and the number of open questions that a sign-in has voted on is right. | That the page offers Strike out just for those, names the right sign-in, and shows that number. |
| The secretary is sent every voter on each open question, and anyone else who has answered it, once each, with how far they've really got. The follow-up page puts each under the right heading. | Drawing those lists, their order, and every figure that the page works out. |
| A helper is sent every other voter who wants help or has had a visit, with what each open question needs, and the page puts each who needs their visit under the right heading. A member is sent every open question, and the voting screen gets its choices in the order that the totals go by. | The order under each heading, and how the page shows them. |
| A member has two helpers at most. They're different people, and neither is that member. No mutation gives a place to anyone but a helper, or leaves one with someone whose sign-in it takes away. Changing a helper's role, or inviting them again in another, frees their places. Only the secretary moves someone else's place. | That no other mutation leaves a place with someone whose role it changes, which is checked at every change. Whom the Rounds screen offers as helpers. |
| A place is filled or freed exactly when that's allowed, and nothing else changes. Share out moves nobody, gives places only to the ticked helpers, leaves none free that one of them could have, and returns the number of members who still have one. | That each place goes to whoever has the fewest members. The pick is proved to be the lowest of a tally, but keeping that tally is only tested. |
| A round is handed over exactly when a secretary asks, it has a member on the Rounds list, and the person chosen is another helper. They get each of its places, on that list or off it, except that one is freed if they're that member or already have the other. The first helper is left with none, nobody else gains or loses one, and nothing else changes. The reply has the numbers of listed members who were gained and who weren't. | That the page asks first, sends the two helpers that it named, and shows the reply. The numbers in its question, and that the helpers' numbers line up. |
| The secretary is sent just the voters who want help or need a second visit. Those lines, and a helper's, have that member's helpers and any missed call from the last seven days. A member who wants help is sent their own helpers. A sheet is sent only to its helper or a secretary, and has just the members on that round who need that helper's visit. | Putting free places first, each helper's number, and which questions the page prints on a sheet. That a sheet prints large, with no menus or buttons. Its colors and page breaks were only checked by hand, in Chromium. |
| "Not at home" is accepted exactly for a member who needs a visit from that helper, is saved in that helper's name, and goes with the next entry for that member. No mutation that moves a place or saves a missed call changes a ballot, and an entry gets the same reply and leaves the same ballots whatever the places and calls are. | That a missed call puts the member last, and isn't removed early. |
| The results that members are sent have each choice beside the number of ballots that count for it, and the number of votes that were struck out. They're sent only once the question is saved as closed, and from then on neither it nor its ballots can change, whatever the clock says. | Naming the winner or a tie, showing the number struck out, and that the close is saved when its time comes. |
| Each person on the list has one ballot on a question and one sign-in at most, and an account never passes to someone else. No two have the same name. | Which spellings count as the same name. Nothing can tell that "Edith" and "Edie" are one person, and an address that's been taken from one person can be invited as another. |
| No reply or refusal of the twenty exports that open a ballot depends on a saved choice, except that it may show a vote to the sign-in that cast it, and a closed question's totals to anyone who is signed in. Only the secretary's lists say whether two entries agree, and not to a secretary who made one. Apart from those totals, nothing that's sent to a member as a voter depends on it. What's sent for a round, a sheet or the Rounds screen depends on no choice and no agreement, whoever asks. No other export opens a ballot, or makes one to compare with it. | That a member's screens show and say the same whether or not their helpers agreed, as do the rounds and the sheets. That the other exports give nothing away, such as an email address, or whether two saved ballots are equal. Nothing checks how long a reply takes, or what can be worked out from the totals. |
| No mutation can cast a vote for someone else, make an entry in another helper's name or for oneself, or alter an entry. A vote is removed only by a secretary, once the sign-in that cast it has gone, and each adds one to the number struck out, which nothing else changes. An entry is removed only by its helper before the second visit, or by a secretary. Each new answer is a voter's, and is one of the choices. | Signing in, who is given which role, and that each route serves only those whom it's for. A member's new sign-in can replace the vote that the old one cast. |
| No mutation can change a ballot unless its question is open, or reword a question that has opened. One that has ended changes only to save that it has closed. | Races, lost replies, crashes and restarts. |
| Only a secretary can change a question or the list of people, except that the server saves a close and a person may say whether they want help. | That every link leads somewhere, and every screen fits a phone. That the read-back names the right member. Reading aloud, with a stand-in for the voice. Nobody has listened to it, or tried a screen reader. |

The rules and invariants in src/state.stet are also checked at every change. The proofs cover only this build's changes, so the invariants are checked on rows that another release saved, as it starts.

The proofs trust Stet's store, and trust the server's clock to say when voting ends. They take whoever holds a person's sign-in to be that person, and the secretary gives those out. They say nothing of a call that panics, as one would if a sign-in, an entry, a place or a missed call named someone who isn't on the list.

## Reading the code
Start with src/ballot.stet, which says what a ballot counts for. src/state.stet has the saved tables and their rules, src/access.stet says who may do what, and src/ballot_box.stet is the only way for a query or a mutation to open a ballot. src/plan.stet and src/rounds.stet say who is to call on whom. Most claims are at the top of the export that they're about, in the words of src/terms.stet, and src/privacy.stet says what's secret from whom. The page starts in site/src/app.stet, and the .tests files in src/ try the page and the server together.

The page uses Stet's look, data table, dialog, shortcuts and icons. It leaves out toasts, which vanish before a slow reader has found them, and tabs and the combobox, since plain links, buttons and tick boxes in a visible list are easier to follow through a magnifier.

## Putting it online
Stet's pages are experimental. The saved files show how each member voted, so keep them and their backups private. Data from an earlier release opens with every place free. Going back to a release from before rounds takes a backup, since that refuses the new tables. Keep the server's clock right, since a question that it closes early can't be reopened.

For a hosting service, run `stet release --verify --target x86_64-linux-gnu` and then `stet deploy docker`, which adds a Dockerfile and out/backup. Ship everything in out/, and give it these settings. `stet doc DEPLOY BACKUPS` has the rest.
- HOST=0.0.0.0 serves other machines, and PORT is 8080 by default. HOSTS lists the names that people call it by, separated by commas, such as notes.example.com or a router's nas.lan or nas.fritz.box. The server refuses any other, apart from an address or a local name such as localhost.
- STET_BEHIND_PROXY=https says that a proxy in front of it handles TLS. With no proxy, as on a local network, set it to `none`. Passwords and cookies then travel unencrypted.
- DATA is the folder that it saves in, which has to be on a disk that lasts. After the first start, set DATA_THERE=1, so that it won't start empty if that disk is missing. Back it up with `out/backup --from FOLDER --to NEW_FOLDER`, and never with cp.
- ADMIN_EMAIL and ADMIN_PASSWORD add a secretary. Use an address that's yours, since its mail can reset the password. If no secretary can sign in, a new address adds another. Any secretary can demote or remove the others.
- SMTP is the mail relay's HOST:PORT, and SMTP_LOGIN is user:password@HOST if it needs a login. MAIL_FROM is the sender's address, and SITE_URL is where a mail's links lead.
