# Read Back to Me

A large-print ballot for a club of people with failing sight.

- **Members** answer one large question at a time, and their choice is read back before it's saved. The page has four text sizes and three color schemes, reads itself aloud, and takes number keys.
- **Helpers** ask a member who wants help, and enter the answer. It counts once a different helper, who isn't shown the first entry, has entered the same. That member needs no email or device.
- **The secretary** writes the questions, keeps the list of people, and gets a list to print of who needs a visit and whose answers disagreed. Totals appear when a question closes.

NOTES.md has the rules, and the questions that the brief left open.

## Starting it
It needs Node 22.15 or later.

    ADMIN_EMAIL=you@example.com ADMIN_PASSWORD='a long password' stet run --watch

Open http://127.0.0.1:8081, and sign in with those as the secretary. Under People, add some members and invite two helpers, whose invitations are printed in the terminal. Then write a question and open it. With no settings the server starts too, but nobody can sign in.

    stet test     # runs the tests, two of which need Chromium
    stet prove    # proves the claims

## What's proved, and what's only tested
| Proved | Only tested |
|-|-|
| A member's own vote is what their ballot counts for. Without one, it counts for a choice exactly when two different helpers entered that choice. | That the page sends the choice that was pressed. |
| A member who has a vote can always cast it on an open question, whatever helpers have entered. | That a helper can make each visit that they should be able to. |
| Each choice's total is the number of that question's ballots that count for it, and each person on the list has one ballot at most. | That the totals are shown beside the right words, and that a name or a sign-in can't be on the list twice. |
| What a ballot needs from a helper doesn't depend on any choice in it. Nor does the progress that's given to someone who made one of its entries. | That no reply tells a helper any more while the question is open, and that none shows a member's own vote to anyone else. |
| The ballot box gives totals only for a question that has closed. | The secretary's lists, and every figure on the page. |
| No mutation can cast or remove a vote for someone else, make an entry in another helper's name or for oneself, or alter an entry. An entry is removed only by its helper before the second visit, or by a secretary. | Signing in, and who is given which role. |
| No mutation can change a ballot unless its question is open, reword a question that has opened, or change one that has ended. | Races, lost replies, crashes and restarts. |
| Only a secretary can change a question or the list of people, except that anyone on it may say whether they want help. | Reading aloud, with a stand-in for the voice. Nobody has listened to it, or tried a screen reader. |

The proofs trust Stet's store and the server's clock. They take whoever holds a person's sign-in to be that person, and the secretary gives those out.

## Reading the code
Start with src/ballot.stet, which says what a ballot counts for. src/state.stet has the saved tables and their rules, src/access.stet says who may do what, and src/ballot_box.stet is the only way for a query or a mutation to open a ballot. The page starts in site/src/app.stet, and the .tests files in src/ try the page and the server together.

The page uses Stet's look, data table, dialog, shortcuts and icons. It leaves out toasts, which vanish before a slow reader has found them, and tabs and the combobox, since plain links in a visible list are easier to follow through a magnifier.

## Putting it online
Stet's pages are experimental. The saved files show how each member voted, so keep them and their backups private.

For a hosting service, run `stet release --verify --target x86_64-linux-gnu` and then `stet deploy docker`, which adds a Dockerfile and out/backup. Ship everything in out/, and give it these settings. `stet doc DEPLOY BACKUPS` has the rest.
- HOST=0.0.0.0 serves other machines, and PORT is 8080 by default. HOSTS lists the names that people call it by, separated by commas, such as notes.example.com or a router's nas.lan or nas.fritz.box. The server refuses any other, apart from an address or a local name such as localhost.
- STET_BEHIND_PROXY=https says that a proxy in front of it handles TLS. With no proxy, as on a local network, set it to `none`. Passwords and cookies then travel unencrypted.
- DATA is the folder that it saves in, which has to be on a disk that lasts. After the first start, set DATA_THERE=1, so that it won't start empty if that disk is missing. Back it up with `out/backup --from FOLDER --to NEW_FOLDER`, and never with cp.
- ADMIN_EMAIL and ADMIN_PASSWORD add a secretary. Use an address that's yours, since its mail can reset the password. If no secretary can sign in, a new address adds another. Any secretary can demote or remove the others.
- SMTP is the mail relay's HOST:PORT, and SMTP_LOGIN is user:password@HOST if it needs a login. MAIL_FROM is the sender's address, and SITE_URL is where a mail's links lead.
