# Scrutiny

A web app in which a monastic community elects its abbot by successive secret ballots, with no nominations.

The secretary keeps the roll and enters the house's rules: who may be chosen, what majority each scrutiny needs, and when the field narrows to the leaders. Once those are frozen, the electors vote, and two tellers confirm each count. The app then declares a winner or sets up the next scrutiny, and voting resumes if the winner declines. Two tellers carry the ballot to an elector who has no account, if the rules name him. A scrutiny doesn't wait for an elector whom the secretary has marked away. Once voting has begun, it takes a secretary and a teller to dissolve an election, or to answer for a monk who has no account. Each election leaves a record to print and sign. NOTES.md has the rules in full.

## Starting it
It's written in Stet, and its tests and `stet run --watch` need Node 22.15 or later. The tests of the printed record need Chromium, or else pass `--skip-without-chromium`.

    ADMIN_EMAIL=you@example.com ADMIN_PASSWORD=a-long-password stet run --watch

Open http://127.0.0.1:8081 and sign in with those, as the secretary. Everyone else is invited from the roll, and `stet run` prints each invitation in place of mailing it. An election needs at least three electors. Each has to accept his invitation unless he votes before the tellers, so to try it alone, use a browser profile for each account.

    stet test --scripts  # runs the tests, and tries the built server
    stet prove           # proves the claims
    stet accept          # records the saved types, after they change

In src/, start at state.stet, which has the data and its rules, with their tests in safeguards, signatures and freezing.stet. tally, charter and scrutiny.stet are the election itself, with no server in them. site/ is the page, and share/ has what both use.

## What's proved
For every mutation, including any that's added later, and checked again as each is saved:
- An election is frozen with the rules that were proposed, and with just the roll's electors and eligible names. Those names are in order of seniority, and its tellers are the electors who were proposed. It has at least three electors, two tellers and one name.
- Every elector has accepted his invitation by the freezing, but for just those who were named to vote before the tellers. They have accepted none, and are frozen with no account. An eligible monk is frozen with his account if he has accepted it, and otherwise with none.
- No two monks on the roll have the same account or exactly the same name, and nor do two electors. So one account is one elector.
- Frozen rules, electors and eligible names never change. Tellers are electors who have accounts, and are never removed. No election begins while the last is under way.
- An elector votes at most once in a scrutiny, while it's open, and from his own account unless the frozen rules name him. Each vote adds one ballot to the urn, and nothing else changes an urn.
- A named elector's ballot is cast only on a paper that one teller offered and a different one joined, each from his own account, in that scrutiny. Only the first teller's account casts it. That uses the paper up, and changes nobody else's vote.
- While a paper is out, its scrutiny can't close with anyone yet to vote, unless a teller casts it or calls it off and they were all marked away already. Only a teller can call it off. Casting it marks that teller's screen as lent, and only he can end that.
- A scrutiny closes only with its quorum or with every vote, whoever is away, and never opens again.
- An election begins with nobody away. Only a secretary marks anyone away, and only an elector. A mark ends only by a secretary's act, or with that elector's ballot.
- As a scrutiny closes, it saves just those who were called, hadn't voted and were marked away. That list never changes afterwards.
- A count is announced only when a teller confirms what a different teller has confirmed. It's the urn's count, with that count's winner, and it never changes afterwards.
- Each scrutiny's majority, names and voters follow from the frozen rules and the scrutiny before it. A count that elects nobody or is set aside is followed by another scrutiny, and a refusal ends the election only if no eligible name is left.
- Only the secretary keeps the roll, enters and freezes rules, appoints tellers, opens a scrutiny, or closes it without a voter who isn't marked away.
- A secretary dissolves an election alone only until its first scrutiny opens. After that it's dissolved only by a teller, on a proposal from another account, and with that proposal's reason.
- Only the one elected answers, unless he had no account when the rules were frozen. Then his answer takes effect only by a teller's act, and is the one that another account recorded for that scrutiny.
- Only a secretary proposes to dissolve or records an answer, under his own account, and neither is altered or replaced while it stands. No proposal outlasts a count that's announced or set aside, or an answer that takes effect.
- An election that has ended never changes, and its minutes aren't added to. No line of the minutes ever changes.

Those rules call the code that counts and plans, so that has its own proofs, for every count and every set of rules:
- A monk may be chosen exactly when his standing, orders, age and years of profession meet the rules.
- Each majority is exact in whole votes, and so is the quorum, which is never under three. A name is elected exactly when it has the majority and more votes than any other, or wins a tie as the senior where the rule allows that.
- A narrowed field is the leaders, in the order that they had. There are as many as the rule says, unless fewer got a vote, and each is ahead of everyone who's dropped. If fewer than two got a vote, the field stays as it was.
- Nobody who has declined is on a later ballot. Every elector votes, but for the last two where the rules say so and three others are left.

For today's mutations and queries:
- A ballot goes to the name that was chosen, or counts as blank, and no other total moves.
- Opening, voting, offering a paper, joining, calling off, casting a carried ballot, closing, confirming, objecting, accepting, declining and recording an answer are each refused exactly when the rules say so. A proposal or a recorded answer by itself ends nothing and changes no scrutiny.
- Whether a ballot, an offer or a joining is taken doesn't depend on who is marked away. A ballot ends its voter's mark, and no other.
- A secretary's marking is refused exactly when the election isn't under way, the monk isn't an elector, or he's already marked that way. It changes nobody else's mark, no urn and nobody's vote, and all that it can do to a scrutiny is close it.
- A ballot, a marking away or a calling off closes an open scrutiny exactly when everyone has voted, or else the rest are all away, the quorum has voted and no paper is out.
- A joining, a calling off or a carried ballot is taken only for the offer that stands, by its id, and the chapter room's data has that offer. Calling off casts nothing, and no offer outlasts the secretary's closing. That a fresh offer gets a new id is only tested.
- A teller's agreement or witness is taken exactly when what he sent back is what stands, by its id and its words, and isn't his own. The reason or the answer that takes effect is the one that he sent back, and the chapter room's data has the one that stands. That one which is made again gets a new id is only tested.
- The data for the chapter room and a record has one result for each scrutiny that's over. It gives each name its own votes, with the votes that were needed and the winner that was announced. A teller whose screen isn't lent is shown the urn's count and its winner, and each name on the ballot paper has the id that a vote for it is sent with.
- An account that was frozen with an elector or an eligible name can't be disabled or withdrawn during the election. The compiler checks that no route removes an account in another way, or sets someone else's password or address.
- The name that the minutes give a secretary is his frozen one if he's an elector or eligible, and otherwise isn't exactly the name of anyone who is, unless a monk is called "A secretary". Putting it in the line is only tested.

About secrecy:
- Whichever allowed ballot a voter casts, on his own paper or a carried one, all that the app's tables hold outside the urns is the same, including the minutes. That leaves out the store's journal, and its record of requests.
- What's in an urn makes no difference to a vote's or a confirmation's reply, or to what it saves outside the urns, until the second confirmation announces that count.
- It makes no difference to the data for the chapter room or a record, except for a teller while he checks that count, if his screen isn't lent. After that they show the announced copy.
- The compiler checks that an urn is read only by a vote, a confirmation, the chapter room and `State.rules`, and made only by a vote. So objecting, dissolving and any route that's added later can't read its totals, though one could ask whether two urns are equal.

### Where the proofs stop
- They take Stet's store, accounts and calendar on trust, including that the caller is who the server says. Two people means two accounts. They stop at what a query returns, and don't cover the page.
- They don't say that a count hides each vote, or that frozen rules can elect anyone. Limits, below, has the cases where they don't.
- They say nothing about a call that panics, or about how long one takes.
- They're about this release's changes. Of the rows that another release saved, only the roll's names and accounts are checked, at the first start.

## What's only tested
- That the secretary can keep the roll, enter and freeze sound rules, appoint a teller, and dissolve an election or propose to. That only a secretary withdraws a proposal or an answer, and that a proposal lapses no sooner than it should. That two names which differ only in case, spacing or invisible characters count as the same, and that correcting an address ends the earlier invitation.
- Whom a record names as away, as not voting or as having had his ballot carried, and that the next election's rules name the same electors.
- That a paper shows on the first teller's screen alone, without his own acts, and that a lent screen hides the counts that have been announced too.
- When a day begins and ends, which decides whether rules may be frozen or a scrutiny opened.
- The rest of the chapter room's data, such as who has voted, who is away and the quorum, and the lists of names beside the rules.
- That no step panics. Whole elections under generated rules go through the server, and are compared with a plain model. So are drawn runs of proposals, answers and signatures, and of offers, joinings, ballots and markings.
- That no route or refusal gives a vote away while a scrutiny is open, being checked, announced, set aside or dissolved, and that the log doesn't.
- Who may sign in, and that a visitor sees nothing.
- That an election which the first release froze still opens, keeps its accounts and needs the second signatures.
- Everything on the page, including what "Canon 119" sets, that it keeps no trace of a choice and that the rules it reads out are those that are applied. The wording of the minutes and of the obstacles to freezing, lost replies, races, crashes and restarts.
- That a printed record fits the width of A4. Its page breaks haven't been tested.

## Limits
- **You have to trust whoever runs the server.** No screen links a name to a vote. But the store's journal has the totals after each ballot, and who cast it, so anyone who can read the data folder can read off every vote. The store erases old totals within a day, but not from a backup that was made meanwhile.
- **You have to trust the secretary for the roll and the accounts.** He types each address, and the app knows only that someone has accepted it. So before the rules are frozen, each elector should check that he can sign in, and the house should check who is named to vote before the tellers. He also types each name, and nothing stops two that look alike in different alphabets. One secretary can demote or disable another.
- **The app can't see whose hand marks a carried paper.** It knows only that two tellers signed for it. The first could mark it himself, watch it being marked, or bring a device that records it, so the second should go with him. The elector holds that teller's session meanwhile: he could press the teller's button himself, or leave the chapter room for the other screens.
- **One teller can keep a named elector from voting,** by calling off each paper before it's cast. Two can hold a scrutiny open by leaving one out, until the secretary appoints a third who calls it off. The minutes show both.
- **A mark is the secretary's word.** He can mark a man away who is in the room, and the scrutiny then closes without him once the others have voted, as he could have closed it by hand. The chapter room shows the mark, and the minutes say who made it.
- **One man with two accounts counts as two.** A secretary can invite another at any time, at an address of his choosing. If he's an elector too, he could propose or record from that account, and sign as a teller from his own. The chapter room and the minutes name both, so the house should know who each secretary is. A secretary who is on the roll should have just one account.
- **Two tellers can set aside every count that they dislike,** without anyone else seeing it, and they may be on the ballot themselves. The minutes have their reasons.
- **The minutes can grow without limit.** A teller can change his verdict without end, and each change stays in them: a script added 6 MB in three seconds. A secretary can do the same by proposing and withdrawing or by marking a man away and back, and a teller by offering a paper and calling it off.
- **A count can give votes away,** as it would on paper, and is announced all the same. That's so if it's unanimous, or if a man gets every vote but one where nobody may vote for himself. Under that rule, two finalists who vote can only name each other or nobody. So in a house of three, a runoff with no blank shows all three votes, and in a house of four it shows the other two voters each other's.
- **Rules that can elect nobody aren't refused.** With three electors and no vote for oneself, an elector can get only two votes, and three quarters or more than two thirds of three ballots is three. If such rules never ease, the election has to be dissolved.

## Stet's parts
The page uses the starter's look, data_table, dialog, menus, toasts, MultiSelect and icons. It leaves out extra/sortable for the list of scrutinies, since the first has to stay open to all, and a row is changed in place faster than it's dragged. It leaves out widgets/tabs, since each screen has its own address.

## Putting it online
Stet's pages are experimental.

For a hosting service, run `stet release --verify --target x86_64-linux-gnu` and then `stet deploy docker`, which adds a Dockerfile and out/backup. Ship everything in out/, and give it these settings. `stet doc DEPLOY BACKUPS` has the rest. Back up before you upgrade, since an earlier release may refuse what a later one has saved, such as who is away.
- HOST=0.0.0.0 serves other machines, and PORT is 8080 by default. HOSTS lists the names that people call it by, separated by commas, such as notes.example.com or a router's nas.lan or nas.fritz.box. The server refuses any other, apart from an address or a local name such as localhost.
- STET_BEHIND_PROXY=https says that a proxy in front of it handles TLS. With no proxy, as on a local network, set it to `none`. Passwords and cookies then travel unencrypted.
- DATA is the folder that it saves in, which has to be on a disk that lasts. After the first start, set DATA_THERE=1, so that it won't start empty if that disk is missing. Back it up with `out/backup --from FOLDER --to NEW_FOLDER`, and never with cp.
- ADMIN_EMAIL and ADMIN_PASSWORD add a secretary. Use an address that's yours, since its mail can reset the password. If no secretary can sign in, a new address adds another.
- SMTP is the mail relay's HOST:PORT, and SMTP_LOGIN is user:password@HOST if it needs a login. MAIL_FROM is the sender's address, and SITE_URL is where a mail's links lead. Nobody can be invited without these. To print each mail instead, on your own machine, set just SMTP=log.
