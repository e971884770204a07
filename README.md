# Scrutiny

A web app in which a monastic community elects its abbot by successive secret ballots, with no nominations.

The secretary keeps the roll and enters the house's rules: who may be chosen, what majority each scrutiny needs, and when the field narrows to the leaders. Once those are frozen, the electors vote, and two tellers confirm each count. The app then declares a winner or sets up the next scrutiny, and voting resumes if the winner declines. Each election leaves a record to print and sign. NOTES.md has the rules in full.

## Starting it
It's written in Stet, and its tests and `stet run --watch` need Node 22.15 or later.

    ADMIN_EMAIL=you@example.com ADMIN_PASSWORD=a-long-password stet run --watch

Open http://127.0.0.1:8081 and sign in with those, as the secretary. Everyone else is invited from the roll, and `stet run` prints each invitation in place of mailing it. An election needs at least three electors, so to try it alone, use a browser profile for each.

    stet test --scripts  # runs the tests, and tries the built server
    stet prove           # proves the claims
    stet accept          # records the saved types, after they change

In src/, start at state.stet, which has the data and its rules. tally, charter and scrutiny.stet are the election itself, with no server in them. site/ is the page, and share/ has what both use.

## What's proved
For every mutation, including any that's added later, and checked again as each is saved:
- An elector votes at most once in a scrutiny, from his own account, while it's open. Each vote adds one ballot to the urn, and nothing else changes an urn.
- A count is announced only when a teller confirms what a different teller has confirmed. It's the urn's count, and it never changes afterwards.
- Frozen rules, electors and eligible names never change. Each scrutiny's majority, names and voters are those that the planning code gives for them.
- A scrutiny closes only with its quorum or with every vote, and never opens again.
- Only the secretary keeps the roll, enters and freezes rules, appoints tellers, opens a scrutiny, closes it early or dissolves an election. Only the one elected answers, unless he has no account.
- An election that has ended never changes, and nor does a line of the minutes.

For every count and every set of rules:
- Each majority is exact in whole votes. Nobody is elected with too few, and whoever reaches a share such as two thirds is elected. A tie elects nobody, unless the rule gives it to the name that's first on the ballot.
- Each scrutiny is planned with the majority that the rules give it, and without anyone who has declined. Nobody counts as a leader while someone with more votes doesn't.
- What's in an urn makes no difference to the data for the chapter room or a record, except for a teller while he checks that count. After that they show the announced copy. The compiler checks that only three named functions can look inside an urn.

The proofs take Stet's store and accounts on trust, and say nothing about a call that panics.

## What's only tested
- Who is eligible and who is an elector, the order of seniority, and how many leaders stay in.
- That a ballot is added to the name that was chosen, and that allowed actions succeed.
- That other routes and refusals give no vote away, and that the log doesn't.
- Everything on the page, the wording of the minutes, lost replies, races, crashes and restarts. The printed layout hasn't been tested.

## Whom you have to trust
- **Whoever runs the server.** No screen links a name to a vote, and only totals are kept. But the store's journal records who made each change, so someone who can read the disk or its backups could work out the votes.
- **The secretary, for the roll.** He types each address, so before the rules are frozen, each elector should check that he can sign in. One secretary can demote or disable another.
- **The size of the house.** A count that's unanimous, or nearly so, says how people voted, as it would on paper.

## Stet's parts
The page uses the starter's look, data_table, dialog, menus, toasts, MultiSelect and icons. It leaves out extra/sortable for the list of scrutinies, since the first has to stay open to all, and a row is changed in place faster than it's dragged. It leaves out widgets/tabs, since each screen has its own address.

## Putting it online
Stet's pages are experimental.

For a hosting service, run `stet release --verify --target x86_64-linux-gnu` and then `stet deploy docker`, which adds a Dockerfile and out/backup. Ship everything in out/, and give it these settings. `stet doc DEPLOY BACKUPS` has the rest.
- HOST=0.0.0.0 serves other machines, and PORT is 8080 by default. HOSTS lists the names that people call it by, separated by commas, such as notes.example.com or a router's nas.lan or nas.fritz.box. The server refuses any other, apart from an address or a local name such as localhost.
- STET_BEHIND_PROXY=https says that a proxy in front of it handles TLS. With no proxy, as on a local network, set it to `none`. Passwords and cookies then travel unencrypted.
- DATA is the folder that it saves in, which has to be on a disk that lasts. After the first start, set DATA_THERE=1, so that it won't start empty if that disk is missing. Back it up with `out/backup --from FOLDER --to NEW_FOLDER`, and never with cp.
- ADMIN_EMAIL and ADMIN_PASSWORD add a secretary. Use an address that's yours, since its mail can reset the password. If no secretary can sign in, a new address adds another.
- SMTP is the mail relay's HOST:PORT, and SMTP_LOGIN is user:password@HOST if it needs a login. MAIL_FROM is the sender's address, and SITE_URL is where a mail's links lead. Nobody can be invited without these. To print each mail instead, on your own machine, set just SMTP=log.
