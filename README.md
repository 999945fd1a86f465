# Read Back to Me

This is a large-print ballot for a club of people with failing sight, who use it to vote on outings and activities. It's a web app with its own server. A member can vote alone, or tell their answer to two helpers, one after the other.

- **Members** answer one large question at a time, and their name and their choice are read back before it's saved. The page has four text sizes and three color schemes, reads itself aloud, and takes number keys. One who wants help is told who will call.
- **Helpers** ask a member who wants help, and enter the answer. It counts once a different helper, who isn't shown the first entry, has entered the same. That member needs no email, sign-in or device. Each helper has a round of their own, which they can print. They can take on a member, hand one back, and say that one wasn't at home.
- **The secretary** writes the questions, keeps the list of people, and gets a list to print of who needs a visit and whose answers disagreed. Under Rounds, they give each member two helpers, one at a time or by sharing out, and can hand one helper's whole round over to another. If someone votes in the wrong name, the secretary takes away that sign-in and strikes the vote out. Totals appear when a question closes, with the number that were struck out.

## Try it
In this example Edith, who has no device, votes through two helpers. You play the secretary and both helpers, in one browser. You need Stet, and Node 22.15 or later.

1. Start the server from the project's top folder, and wait until it prints `ready 8080`.

       ADMIN_EMAIL=secretary@example.com ADMIN_PASSWORD='a long password' stet run

2. Open http://127.0.0.1:8080, and sign in with that email and password. You're now the secretary.
3. Under **People**, press **Add someone**. Type the name Edith, tick **Would like helpers to visit**, and press **Add to the list**.
4. Press **Add someone else**, and add Hugh. On his screen, give hugh@example.com as his email and Helper as his role, and press **Send an invitation**. Do the same for Ida, at ida@example.com. No mail is sent, and each invitation is printed in the terminal instead.
5. Under **Rounds**, tick Hugh and Ida, and press **Share out**. They're now Edith's two helpers.
6. Under **Questions**, press **Write a question**. Ask "Where shall we go?", with the choices "The seaside" and "The gardens", and press **Save the draft**. Set **Voting closes** to a time tomorrow, and press **Open for voting**.
7. In the terminal, find the line that has `to "hugh@example.com"`, and open the link in the line below it. Choose a password, press **Set password** and then **Sign in with it**, and sign in as hugh@example.com.
8. Under **Visits**, press **Edith** and then **The gardens**. Her answer is read back. Wait a second, and press **Yes, that's right**.
9. Repeat steps 7 and 8 as Ida. She isn't shown what Hugh entered.
10. Press **Sign out**, and sign in as the secretary. Under **Questions**, open the question, where Edith is now "Confirmed by two helpers". Press **Close now** and then **Close it**.

The screen says "The club chose “The gardens”.", with 1 vote counted. If Ida had entered "The seaside", no vote would have counted, and before the close Edith would have been under "Answers disagreed" on the **Follow-up** screen.

Ctrl-C stops the server. It saves in the folder data/, so delete that to start afresh.

## What's proved, and what's only tested
The proofs are about what the server saves and sends. Each rule below is proved unless it says otherwise, and two gaps apply to all of them.
- **The page is only tested,** apart from which heading a member goes under on the follow-up list and on a helper's list. That includes sending the choice or the person that was pressed, asking first, the name in the read-back, its first second, the keys, reading aloud, searching, the order of each list, the figures that the page works out, naming a winner or a tie, and fitting a phone. A sheet's colors and page breaks were only checked by hand. Nobody has listened to the voice, or tried a screen reader.
- **Whoever holds a person's sign-in is taken to be that person,** and the secretary gives those out. So "someone else" and "two different helpers" mean different people on the club's list. Signing in, and who is given which role, are only tested.

### Votes and results
- A member's own vote is the one that counts. Without one, their answer counts exactly when two different helpers entered the same choice.
- Each person on the list has one ballot on a question, and one sign-in at most. A sign-in never passes to someone else, though its email address can be used for a new one.
- No two people on the list have exactly the same name, and nobody is added or renamed with one that differs from someone else's only in its spaces. Which other spellings are the same name is only tested, and so is refusing two choices that are alike. A person who is listed under two names, such as "Edith" and "Edie", has two votes.
- Voting, entering an answer, taking it back, starting visits again and striking out are each accepted exactly when they're allowed. None touches another ballot.
- Nobody can cast a vote or make an entry in someone else's name, be their own helper, or alter an entry. Every new answer is a voter's, and is one of the choices.
- An entry is removed only by a secretary, or by its helper before the second visit.
- A member's new sign-in can replace their vote. Otherwise a vote goes only when a secretary strikes it out, after the sign-in that cast it has been taken away. The helpers' entries then stand, any vote that it had replaced counts again, and the number struck out goes up by one. Nothing else changes that number.
- A result has the right number of votes for each choice, and the right number struck out. It's sent only once the question has been saved as closed. That this happens at the closing time is only tested.

### Questions and people
- Only a secretary can change a question or the list of people. The exceptions are that a question closes at its time, and that a person may say whether they want help. Whoever runs the server can also add a secretary.
- A ballot changes only while its question is open, and a question's words never change once it has opened. Once it's saved as closed or withdrawn it stays so, even if the clock is set back.
- That the secretary's changes to a question, a person or a sign-in are accepted, and do what was asked, is only tested.

### Who is told what
- A member's choice is sent only to the sign-in that cast it, and a helper's entry is sent to nobody. Apart from that and a closed question's totals, no reply or refusal depends on what anyone chose.
- Only a secretary is told whether two entries agreed, and not if they made one of them. A member's own questions, the rounds and the sheets are the same either way.
- Those two rules cover the twenty kinds of request that can look inside a ballot, and it's proved that no other can. It's only tested that the others are refused to the wrong people, and give away nothing such as an email address or whether two ballots are alike. Nothing checks what can be worked out from the totals, or from how long a reply takes.
- A voter is sent every open question, with its choices in the order that the totals use.
- A helper is sent every other voter who wants help with an open question, or has had a visit for one, and which visit each needs.
- For each open question, the secretary is sent every voter and anyone else who has answered, once each, with how far they've got. Exactly the votes that can be struck out are marked. The number of open questions that a sign-in has voted on is right too.

### Rounds
- A member has two helpers at most. They're different people, and neither is that member.
- Only a helper is given a place, and only a secretary moves someone else's. A place is filled or freed exactly when that's allowed, and nothing else changes.
- A helper loses their places when their sign-in is taken away, their role is changed, or they're invited again in another role. That no other way of changing a role skips this is checked at every change, but isn't proved.
- Share out moves nobody, gives places only to the ticked helpers, and leaves none free that one of them could have. Its number of members who still need a helper is right. That each place goes to the helper with the fewest members is only tested.
- A round is handed over exactly when a secretary asks, it has a member on the Rounds list, and the person chosen is another helper. That helper gets all its places, on the list or off it, but a place is freed if they're that member or already have the other place. The first helper is left with none, nobody else gains or loses one, and nothing else changes. The reply has the right numbers gained and freed.
- "Not at home" is accepted exactly for a member who needs a visit from that helper, and is saved in that helper's name. It goes when a helper next enters an answer for them, and isn't shown after seven days. That it doesn't go sooner is only tested.
- Places and "Not at home" never change a ballot, or whether an entry is accepted.
- The Rounds list has just the voters who want help or need a second visit on an open question. It and a helper's list have each member's helpers and latest missed call, and a member who wants help is sent their own helpers. Which helpers the secretary is offered is only tested.
- A sheet is sent only to its helper or a secretary, and has just the members on that round who need that helper's visit.

### What the proofs rely on
They trust Stet's store, and trust the server's clock to say when voting ends. Requests that arrive together, lost replies, crashes and restarts are only tested. The proofs say nothing of a request that stops on an internal error, as one would if saved data named someone who isn't on the list.

The rules in src/state.stet are also checked at every change. The proofs cover only this build, so data that another release saved is checked against that file's invariants as the server starts.

## Limits
A club should know these before it relies on a result.

### Trust and secrecy
- **The secretary is trusted.** One secretary alone can list a person under two names, make up two helpers and enter a pair as both, or throw away a confirmed pair. They can take away a member's sign-in and strike out a rightful vote, which the result counts as struck out. Or they can give that member's sign-in to themselves and replace the vote, which the result doesn't show.
- **A helper who holds a member's device is that member,** and can read or cast their own vote with no second visit. If the member is also a secretary, that device shows whose helpers disagreed.
- **Both visits can be moments apart.** A clock can't tell whether two helpers asked apart, and a wait would lose votes near the close. The secretary sees who made each, and when.
- **Totals can give a choice away,** as when everyone agrees. A helper who becomes secretary can take the answers that they see were counted from a closed question's total, and so tell how many of their own pairs agreed. With one such pair, that can give away the other helper's entry.
- **Being asked to visit again is a hint** that two helpers disagreed, though only about entries that no longer count. There's no third helper, since with two choices a third answer always matches one of the first two.
- **The printed follow-up list shows who disagreed,** so it isn't for helpers.

### Names and corrections
- **Some differences still make two names.** A name is refused if someone else has it, whatever its spaces, its capitals, any invisible characters, or which apostrophe or hyphen it has. The Turkish ı and İ count as i. Anything else makes another name: a different letter or digit, an accent, the order of the words, a look-alike letter from another alphabet, or a period, hyphen or apostrophe that only one has. So "J. R. Smith" and "J R Smith" can both be listed, as can "Ann-Marie" and "Ann Marie", or "Renée" and "Renee". The same goes for a question's choices. A pair that an earlier release let in stays, with a vote each, until the secretary takes one away.
- **A vote in the wrong name counts until it's struck out,** and that can't be done after the close. The app can't tell which votes those are. It only says the member's name before each is saved.
- **"Close now" doesn't mention votes that could still be struck out,** so look for "Strike out" on that screen first.
- **A helper who takes back an entry can't ask again** if that member no longer wants help.

### Helpers' rounds
- **A round is only a plan.** Nothing stops another helper from making the visit. Sharing out moves nobody, so a new helper gets members only as places come free, or by taking over a round.
- **A second press can change the next member.** After "Not at home", "Hand back" or "Remove", the next member's button may move under the finger.
- **Changing a helper's role frees their round without asking.** Making them a helper again doesn't bring it back.
- **Handing over can leave places free.** Nobody can be both of a member's helpers, or their own, so such a place is freed, and the secretary is told first. Handing back isn't an undo, since it moves the second helper's own members too.
- **A sheet is as old as its date,** and has members' addresses on it. A member who has more questions than fit on one page, which is about a dozen, has to run on to the next.

### The read-back and the voice
- **For one second after a read-back appears, nothing confirms it.** A press in that second is dropped, and isn't kept for later. Going back works at once. A second press that's slower than that does save the answer, even if the voice hasn't finished.
- **The voice leaves out closing times and asking for a helper.** Those are only on the screen.
- **Reading aloud may wait for a press,** since a browser can refuse to speak in a new tab. The screen then asks for one. That relies on the browser saying that it refused, and only Chromium has been tried. In one that's just silent, "Read it again" is the button to press.
- **Reading aloud may use an online voice,** on a device with no English one of its own. The member's name and choice, and their helpers' names, are then sent to the browser's maker.

## Working on the code
NOTES.md has the rules, and AGENTS.md says what to keep in mind when you change anything.

    stet test     # runs the tests, some of which need Chromium
    stet prove    # proves the claims

To have the page follow your edits, put `SMTP=log SITE_URL=http://127.0.0.1:8081` in front of the example's command, add `--watch` after it, and open port 8081. Without those two settings, an invitation's link goes to port 8080, which is then blank.

| For | Read |
|-|-|
| What a ballot counts for, which is the place to start | src/ballot.stet |
| The saved tables, and the rules that every change has to pass | src/state.stet |
| Who may do what, and the only way to open a ballot | src/access.stet and src/ballot_box.stet |
| When two names or two choices are the same | src/spelling.stet |
| The Rounds list, and the requests that change a round | src/rounds.stet, with its parts sharing_out.stet and handing_over.stet |
| Who is to call on a member, and "Not at home" | src/plan.stet, which draws on places.stet and missed_calls.stet |
| The words that claims are written in, and what's secret from whom | src/terms.stet and src/privacy.stet. Most claims are at the top of the export that they're about |
| The page's screens | site/src/app.stet, which imports each |
| Asking a question, the read-back and the keys | site/src/ask.stet, read_back.stet and keys.stet |
| Tests of the page and the server together | The .tests files in src/, whose shared helpers are in src/support/ |

The page uses Stet's look, data table, dialog, shortcuts and icons. It leaves out toasts, which vanish before a slow reader has found them, and tabs and the combobox, since plain links, buttons and tick boxes in a visible list are easier to follow through a magnifier.

## Putting it online
Stet's pages are experimental. The saved files show how each member voted, so keep them and their backups private. Data from an earlier release opens with every place free. Going back to a release from before rounds takes a backup, since that refuses the new tables. Keep the server's clock right, since a question that it closes early can't be reopened.

For a hosting service, run `stet release --verify --target x86_64-linux-gnu` and then `stet deploy docker`, which adds a Dockerfile and out/backup. Ship everything in out/, and give it these settings. `stet doc DEPLOY BACKUPS` has the rest.
- HOST=0.0.0.0 serves other machines, and PORT is 8080 by default. HOSTS lists the names that people call it by, separated by commas, such as notes.example.com or a router's nas.lan or nas.fritz.box. The server refuses any other, apart from an address or a local name such as localhost.
- STET_BEHIND_PROXY=https says that a proxy in front of it handles TLS. With no proxy, as on a local network, set it to `none`. Passwords and cookies then travel unencrypted.
- DATA is the folder that it saves in, which has to be on a disk that lasts. After the first start, set DATA_THERE=1, so that it won't start empty if that disk is missing. Back it up with `out/backup --from FOLDER --to NEW_FOLDER`, and never with cp.
- ADMIN_EMAIL and ADMIN_PASSWORD add a secretary, and without one nobody can sign in. Use an address that's yours, since its mail can reset the password. If no secretary can sign in, a new address adds another. Any secretary can demote or remove the others.
- SMTP is the mail relay's HOST:PORT, and SMTP_LOGIN is user:password@HOST if it needs a login. MAIL_FROM is the sender's address, and SITE_URL is where a mail's links lead.
