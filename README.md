# Scrutiny

A web app in which a monastic community elects its abbot by successive secret ballots, with no nominations.

The secretary keeps the roll and enters the house's rules: who may be chosen, what majority each scrutiny needs, and when the field narrows to the leaders. Once those are frozen, the electors vote, and two tellers confirm each count. The app then declares a winner or sets up the next scrutiny, and voting resumes if the winner declines. Each election leaves a record to print and sign. NOTES.md has the rules in full.

## Starting it
It's written in Stet, and its tests and `stet run --watch` need Node 22.15 or later. The tests of the printed record need Chromium, or else pass `--skip-without-chromium`.

    ADMIN_EMAIL=you@example.com ADMIN_PASSWORD=a-long-password stet run --watch

Open http://127.0.0.1:8081 and sign in with those, as the secretary. Everyone else is invited from the roll, and `stet run` prints each invitation in place of mailing it. An election needs at least three electors, so to try it alone, use a browser profile for each.

    stet test --scripts  # runs the tests, and tries the built server
    stet prove           # proves the claims
    stet accept          # records the saved types, after they change

In src/, start at state.stet, which has the data and its rules, with their tests in safeguards and freezing.stet. tally, charter and scrutiny.stet are the election itself, with no server in them. site/ is the page, and share/ has what both use.

## What's proved
For every mutation, including any that's added later, and checked again as each is saved:
- An election is frozen with the rules that were proposed, and with just the roll's electors and eligible names. Those names are in order of seniority, and its tellers are the electors who were proposed. It has at least three electors, two tellers and one name.
- No two monks on the roll have the same account or exactly the same name, and nor do two electors. So one account is one elector.
- Frozen rules, electors and eligible names never change. Tellers are electors, and are never removed. No election begins while the last is under way.
- An elector votes at most once in a scrutiny, from his own account, while it's open. Each vote adds one ballot to the urn, and nothing else changes an urn.
- A scrutiny closes only with its quorum or with every vote, and never opens again.
- A count is announced only when a teller confirms what a different teller has confirmed. It's the urn's count, with that count's winner, and it never changes afterwards.
- Each scrutiny's majority, names and voters follow from the frozen rules and the scrutiny before it. A count that elects nobody or is set aside is followed by another scrutiny, and a refusal ends the election only if no eligible name is left.
- Only the secretary keeps the roll, enters and freezes rules, appoints tellers, opens a scrutiny, closes it early or dissolves an election. Only the one elected answers, unless he had no account when the rules were frozen.
- An election that has ended never changes, and its minutes aren't added to. No line of the minutes ever changes.

Those rules call the code that counts and plans, so that has its own proofs, for every count and every set of rules:
- A monk may be chosen exactly when his standing, orders, age and years of profession meet the rules.
- Each majority is exact in whole votes, and so is the quorum, which is never under three. A name is elected exactly when it has the majority and more votes than any other, or wins a tie as the senior where the rule allows that.
- A narrowed field is the leaders, in the order that they had. There are as many as the rule says, unless fewer got a vote, and each is ahead of everyone who's dropped. If fewer than two got a vote, the field stays as it was.
- Nobody who has declined is on a later ballot. Every elector votes, but for the last two where the rules say so and three others are left.

For today's mutations and queries:
- A ballot goes to the name that was chosen, or counts as blank, and no other total moves.
- Opening, voting, closing, confirming, objecting, accepting and declining are each refused exactly when the rules say so.
- The data for the chapter room and a record has one result for each scrutiny that's over. It gives each name its own votes, with the votes that were needed and the winner that was announced. A teller is shown the urn's count and its winner, and each name on the ballot paper has the id that a vote for it is sent with.
- The account of an elector or an eligible name can't be disabled or withdrawn during the election. The compiler checks that no route removes an account in another way, or sets someone else's password or address.
- The name that the minutes give a secretary is his frozen one if he's an elector or eligible, and otherwise isn't exactly the name of anyone who is, unless a monk is called "A secretary". Putting it in the line is only tested.

About secrecy:
- Whichever allowed ballot a voter casts, all that the app's tables hold outside the urns is the same, including the minutes. That leaves out the store's journal, and its record of requests.
- What's in an urn makes no difference to a vote's or a confirmation's reply, or to what it saves outside the urns, until the second confirmation announces that count.
- It makes no difference to the data for the chapter room or a record, except for a teller while he checks that count. After that they show the announced copy.
- The compiler checks that an urn is read only by a vote, a confirmation, the chapter room and `State.rules`, and made only by a vote. So objecting, dissolving and any route that's added later can't read its totals, though one could ask whether two urns are equal.

### Where the proofs stop
- They take Stet's store, accounts and calendar on trust, including that the caller is who the server says. They stop at what a query returns, and don't cover the page.
- They don't say that a count hides each vote, or that frozen rules can elect anyone. NOTES.md has the cases where they don't.
- They say nothing about a call that panics, or about how long one takes.
- They're about this release's changes. Of the rows that another release saved, only the roll's names and accounts are checked, at the first start.

## What's only tested
- That the secretary can keep the roll, enter and freeze sound rules, appoint a teller and dissolve an election. That two names which differ only in case, spacing or invisible characters count as the same, and that correcting an address ends the earlier invitation.
- When a day begins and ends, which decides whether rules may be frozen or a scrutiny opened.
- The rest of the chapter room's data, such as who has voted and the quorum, and the lists of names beside the rules.
- That no step panics. Whole elections under generated rules go through the server, and are compared with a plain model.
- That no route or refusal gives a vote away while a scrutiny is open, being checked, announced, set aside or dissolved, and that the log doesn't.
- Who may sign in, and that a visitor sees nothing.
- Everything on the page, including that it keeps no trace of a choice and that the rules it reads out are those that are applied. The wording of the minutes, lost replies, races, crashes and restarts.
- That a printed record fits the width of A4. Its page breaks haven't been tested.

## Whom you have to trust
- **Whoever runs the server.** No screen links a name to a vote. But the store's journal has the totals after each ballot, and who cast it, so someone who can read the disk or a backup can read off the votes.
- **The secretary, for the roll.** He types each address, so before the rules are frozen, each elector should check that he can sign in. He also types each name, and nothing stops two that look alike in different alphabets. One secretary can demote or disable another.
- **The size of the house.** A count that's unanimous, or nearly so, says how people voted, as it would on paper. So can a runoff in a house of three or four.

## Stet's parts
The page uses the starter's look, data_table, dialog, menus, toasts, MultiSelect and icons. It leaves out extra/sortable for the list of scrutinies, since the first has to stay open to all, and a row is changed in place faster than it's dragged. It leaves out widgets/tabs, since each screen has its own address.

## Putting it online
Stet's pages are experimental.

For a hosting service, run `stet release --verify --target x86_64-linux-gnu` and then `stet deploy docker`, which adds a Dockerfile and out/backup. Ship everything in out/, and give it these settings. `stet doc DEPLOY BACKUPS` has the rest.
- HOST=0.0.0.0 serves other machines, and PORT is 8080 by default. HOSTS lists the names that people call it by, separated by commas, such as notes.example.com or a router's nas.lan or nas.fritz.box. The server refuses any other, apart from an address or a local name such as localhost.
- STET_BEHIND_PROXY=https says that a proxy in front of it handles TLS. With no proxy, as on a local network, set it to `none`. Passwords and cookies then travel unencrypted.
- DATA is the folder that it saves in, which has to be on a disk that lasts. After the first start, set DATA_THERE=1, so that it won't start empty if that disk is missing. Back it up with `out/backup --from FOLDER --to NEW_FOLDER`, and never with cp.
- ADMIN_EMAIL and ADMIN_PASSWORD add a secretary. Use an address that's yours, since its mail can reset the password. If no secretary can sign in, a new address adds another.
- SMTP is the mail relay's HOST:PORT, and SMTP_LOGIN is user:password@HOST if it needs a login. MAIL_FROM is the sender's address, and SITE_URL is where a mail's links lead. Nobody can be invited without these. To print each mail instead, on your own machine, set just SMTP=log.
