# Scrutiny

A web app in which a monastic community elects its abbot by successive secret ballots, with no nominations.

The secretary keeps the roll and enters the house's rules: who may be chosen, what majority each scrutiny needs, and when the field narrows to the leaders. Once those are frozen, the electors vote, and two tellers confirm each count. The app then declares a winner or sets up the next scrutiny, and voting resumes if the winner declines. Two tellers carry the ballot to an elector who has no account, if the rules name him. A scrutiny doesn't wait for an elector whom the secretary has marked away. Once voting has begun, it takes a secretary and a teller to dissolve an election, or to answer for a monk who has no account. Each election leaves a record to print and sign. NOTES.md has the rules in full.

## Starting it
It's written in Stet, and its tests and `stet run --watch` need Node 22.15 or later. The tests of the printed record and of a teller's screen need Chromium, or else pass `--skip-without-chromium`.

    ADMIN_EMAIL=you@example.com ADMIN_PASSWORD=a-long-password stet run --watch

Open http://127.0.0.1:8081 and sign in with those, as the secretary. Everyone else is invited from the roll, and `stet run` prints each invitation in place of mailing it. An election needs at least three electors. Each has to accept his invitation unless he votes before the tellers, so to try it alone, use a browser profile for each account.

    stet test --scripts  # runs the tests, and tries the built server
    stet prove           # proves the claims
    stet accept          # records the saved types, after they change

In src/, start at state.stet, which has the data and its rules, with their tests in safeguards, signatures and freezing.stet. tally, charter and scrutiny.stet are the election itself, with no server in them. site/ is the page, and share/ has what both use.

## What's proved
The proofs are about the server, and don't cover the page. An *urn* holds a scrutiny's totals. A *named* elector has no account, and two tellers carry a *paper* to him. It's *out* once the second has joined the first. The first teller's screen counts as *lent* only after that paper has ended, and until he takes the screen back. Offering another paper takes it back too, if nothing was cast.

### Of every change to the data
These hold for any mutation that's added later too, and are checked again as each change is saved.

Freezing:
- An election is frozen with the rules and tellers that were proposed, and with just the roll's electors and eligible names. The names are in order of seniority. It has at least three electors, two tellers and one name.
- By the freezing, every elector has accepted his invitation, unless he's named. A named elector has accepted none. An eligible monk is frozen with an account only if he has accepted it, and then always is.
- No two monks on the roll have the same account or exactly the same name, and nor do two electors. So one account is one elector.
- Frozen rules, electors and eligible names never change. Tellers are electors who have accounts, and are never removed. No election begins while the last is under way.

Voting:
- An elector votes at most once in a scrutiny, while it's open, and from his own account unless he's named. Each vote adds one ballot to the urn, and nothing else changes an urn.
- A named elector's ballot is cast only on a paper that two different tellers signed for in that scrutiny, and only from the first one's account. That uses the paper up, and changes nobody else's vote. It leaves his screen lent, until his own account takes it back.
- A paper that's out leaves that screen lent if it's called off, by whichever teller, or if its election is dissolved. This leaves out a scrutiny in which everyone has voted, where no paper is left to end.
- Only a teller can call off a paper that's out. Until it's cast or called off, its scrutiny can't close with anyone yet to vote.
- A scrutiny closes only with its quorum or with every vote, whoever is away, and never opens again.
- An election begins with nobody away. Only a secretary marks anyone away, and only an elector. A mark ends only by a secretary's act, or with that elector's ballot.
- As a scrutiny closes, it lists as away just those who were called, hadn't voted and were marked away. That list never changes.

Results:
- A count is announced only when two different tellers have confirmed it. It's the urn's count, with that count's winner, and it never changes afterwards.
- Each scrutiny's majority, names and voters follow from the frozen rules and the scrutiny before it. A count that elects nobody or is set aside is followed by another scrutiny. A refusal ends the election only if no eligible name is left.
- An election that has ended never changes, and its minutes aren't added to. No line of the minutes ever changes.

Who may act:
- Only a secretary keeps the roll, enters and freezes rules, appoints tellers or opens a scrutiny. Only he can close one early, unless all who haven't voted are marked away.
- A secretary dissolves an election alone only until its first scrutiny opens. After that he proposes it, and a different person, who is a teller, has to agree. It's dissolved with the reason that was proposed.
- Only the one elected answers, unless he had no account at the freezing. Then a secretary records his answer, and it takes effect only when a different person, who is a teller, witnesses it.
- A proposal to dissolve or a recorded answer is under the secretary's own account, and can't be altered or replaced while it stands. No proposal outlasts a count that's announced or set aside, or an answer that takes effect.

### Of every count and every set of rules
- A monk may be chosen exactly when his standing, orders, age and years of profession meet the rules.
- Each majority is exact in whole votes, and so is the quorum, which is never under three. A name is elected exactly when it has the majority and more votes than any other, or wins a tie as the senior where the rule allows that.
- A narrowed field is the leaders, still in order of seniority. There are as many as the rule says, unless fewer got a vote, and each is ahead of everyone who's dropped. If fewer than two got a vote, the field stays as it was.
- Nobody who has declined is on a later ballot.
- Every elector is called to vote, but for one case. Whenever a field is narrowed to two names, those two stand aside if the rules say so and three others are left.

### Of the acts that the app has today
- A ballot goes to the name that was chosen, or counts as blank, and no other total moves.
- These are each refused exactly when the rules say so: opening, voting, closing, confirming, objecting, accepting, declining and recording an answer, and offering, joining, casting or calling off a paper.
- A mark never stops a ballot or a paper while the scrutiny is open, but it may close the scrutiny. It changes no urn, nobody's vote and nobody else's mark. A ballot ends its own voter's mark, and no other.
- A secretary's marking is refused exactly when the election isn't under way, the monk isn't an elector, or he's already marked that way.
- A ballot, a marking away or a calling off closes an open scrutiny in just two cases. Either everyone has voted, or the rest are all away, the quorum has voted and no paper is out.
- A teller can join, cast or call off only the paper that stands, which is the one that the chapter room is sent. Calling off casts nothing, and no offer outlasts the secretary's closing.
- A proposal to dissolve or a recorded answer does nothing until a teller signs it. He can sign exactly when what he was shown still stands and isn't his own, and that's what takes effect.
- The chapter room and the record are sent one result for each scrutiny that's over. An announced one has each name's own votes, the votes that were needed and the winner.
- A record is sent every scrutiny that has been opened, each with the majority that it was held under. That rule's place in the list and its names are only tested.
- A teller who is checking a count is sent the urn's totals and their winner, unless his screen is lent. Each name on the ballot paper is sent with the id that votes for it.
- The account of an elector or an eligible monk can't be disabled or withdrawn during his election. The compiler checks that no route removes an account in another way, or lets a secretary set someone's password or address.
- The name chosen for a secretary in the minutes is his frozen one, if he's an elector or eligible. Otherwise it isn't exactly the name of anyone who is, unless a monk is called "A secretary".

### About secrecy
- Whichever allowed ballot a voter casts, on his own paper or a carried one, everything in the app's tables outside the urns is the same, including the minutes. That leaves out the store's journal, which does show each vote (see Limits), and its record of requests.
- The reply to a vote or a confirmation gives away nothing about what's in an urn. Nor does anything that it saves outside the urns, until the second confirmation announces the count.
- Nothing about an unannounced count is sent for the chapter room or a record, except to a teller's account while he checks it and his screen isn't lent. The server can't tell who is holding that screen.
- The compiler checks that an urn is read only by a vote, a confirmation, the chapter room and `State.rules`, and made only by a vote. So objecting, dissolving and any route that's added later can't read its totals, though one could ask whether two urns are equal.

### Where the proofs stop
- They don't say that the page has a button for each act that the server allows, or that it hides a choice once it's made.
- They take Stet's store, accounts and calendar on trust, including that the caller is who the server says. Two people means two accounts.
- They don't say that a count hides each vote, or that frozen rules can elect anyone. Limits, below, has the cases where they don't.
- They don't say that a scrutiny can always close. Those who are away still count toward its quorum, so a runoff in a small house may never reach it.
- They say nothing about a call that panics, or about how long one takes.
- They're about changes that this release makes. Of the rows that another release saved, only the roll's names and accounts are checked, at the first start.

## What's only tested
- That the secretary can keep the roll, enter and freeze sound rules, appoint a teller, and dissolve an election or propose to. That only a secretary withdraws a proposal or an answer, and that a proposal lapses no sooner than it should. That two names which differ only in case, spacing or invisible characters count as the same, and that correcting an address ends the earlier invitation.
- That each act is put in the minutes, and under whose name.
- A record's line that says who became abbot, and whom it names as away, as not voting or as having had his ballot carried. That the next election's rules name the same electors.
- That an offer, a proposal or an answer which is made again counts as a new one, so that a signature meant for the old one is refused.
- That joining sends a paper out, and that it shows on the first teller's screen alone, without his own acts. That an offer which nobody has joined lends no screen, that a lent screen hides his own ballot and the announced counts too, and that he can take it back.
- When a day begins and ends, which decides whether rules may be frozen or a scrutiny opened.
- The rest of the chapter room's data, such as who has voted, who is away and the quorum, and the rules and lists of names that it and a record show, with their figures for what each scrutiny needs.
- That no step panics. Whole elections under generated rules go through the server, and are compared with a plain model, as are the rules that their records give. So are drawn runs of proposals, answers and signatures, and of offers, joinings, ballots and markings.
- That no route or refusal gives a vote away while a scrutiny is open, being checked, announced, set aside or dissolved, and that the log doesn't.
- Who may sign in, that a visitor sees nothing, and that only a secretary invites anyone or makes another secretary.
- That an election which the first release froze still opens, keeps its accounts and needs the second signatures.
- Everything on the page, including what "Canon 119" sets, that it keeps no trace of a choice and that the rules it reads out are those that are applied.
- That a carried paper says whose it is. That its screen has the same words, ticks, focus and scrolling whatever was chosen, once it's sent, and after a sign-in, a reload or Back. Those are tried in Chromium alone.
- The wording of the minutes and of the obstacles to freezing, lost replies, races, crashes and restarts.
- That a printed record fits the width of A4. Its page breaks haven't been tested.

## Limits
- **You have to trust whoever runs the server.** No screen links a name to a vote. But the store's journal has the totals after each ballot, and who cast it, so anyone who can read the data folder can read off every vote. The store erases old totals within a day, but not from a backup that was made meanwhile.
- **You have to trust the secretary for the roll and the accounts.** He types each address, and the app knows only that someone has accepted it. So before the rules are frozen, each elector should check that he can sign in, and the house should check who is named to vote before the tellers. He also types each name, and nothing stops two that look alike in different alphabets. One secretary can demote or disable another.
- **The app can't see whose hand marks a carried paper.** It knows only that two tellers signed for it. The first could mark it himself, watch it being marked, or bring a device that records it, so the second should go with him. The elector holds that teller's session meanwhile: he could press the teller's button himself, or leave the chapter room for the other screens. The server can't tell a teller's devices apart, so he should take the screen back only once it's in his hands. Doing so on his phone does it on the tablet too.
- **One teller can keep a named elector from voting,** by calling off each paper before it's cast. Two can hold a scrutiny open by leaving one out, until the secretary appoints a third who calls it off. The minutes show both. While a paper is out, the page offers that appointment only once the secretary has proposed to dissolve (REVIEWS.md).
- **A mark is the secretary's word.** He can mark a man away who is in the room, and the scrutiny then closes without him once the others have voted, as he could have closed it by hand. The chapter room shows the mark, and the minutes say who made it.
- **One man with two accounts counts as two.** A secretary can invite another at any time, at an address of his choosing. If he's an elector too, he could propose or record from that account, and sign as a teller from his own. The chapter room and the minutes name both, so the house should know who each secretary is. A secretary who is on the roll should have just one account.
- **Two tellers can set aside every count that they dislike,** without anyone else seeing it, and they may be on the ballot themselves. The minutes have their reasons.
- **The minutes can grow without limit.** A teller can change his verdict without end, and each change stays in them: a script added 6 MB in three seconds. A secretary can do the same by proposing and withdrawing or by marking a man away and back, and a teller by offering a paper and calling it off.
- **A count can give votes away,** as it would on paper, and is announced all the same. That's so if it's unanimous, or if a man gets every vote but one where nobody may vote for himself. Under that rule, two finalists who vote can only name each other or nobody. So in a house of three, a runoff with no blank shows all three votes, and in a house of four it shows the other two voters each other's.
- **Rules that can elect nobody aren't refused.** With three electors and no vote for oneself, an elector can get only two votes, and three quarters or more than two thirds of three ballots is three. If such rules never ease, the election has to be dissolved.

## Stet's parts
The page uses the starter's look, data_table, dialog, menus, toasts, MultiSelect and icons. It leaves out extra/sortable for the list of scrutinies, since the first has to stay open to all, and a row is changed in place faster than it's dragged. It leaves out widgets/tabs, since each screen has its own address.

## Putting it online
Stet's pages are experimental.

For a hosting service, run `stet release --verify --target x86_64-linux-gnu` and then `stet deploy docker`, which adds a Dockerfile and out/backup. Ship everything in out/, and give it these settings. `stet doc DEPLOY BACKUPS` has the rest. Back up before you upgrade, since an earlier release may refuse what a later one has saved, such as who is away.
- HOST=0.0.0.0 serves other machines, and PORT is 8080 by default. HOSTS lists the names that people call it by, separated by commas, such as notes.example.com or a router's nas.lan or nas.fritz.box. The server refuses any other, apart from an address or a local name such as localhost.
- STET_BEHIND_PROXY=https says that a proxy in front of it handles TLS. With no proxy, as on a local network, set it to `none`. Passwords and cookies then travel unencrypted.
- DATA is the folder that it saves in, which has to be on a disk that lasts. After the first start, set DATA_THERE=1, so that it won't start empty if that disk is missing. Back it up with `out/backup --from FOLDER --to NEW_FOLDER`, and never with cp.
- ADMIN_EMAIL and ADMIN_PASSWORD add a secretary. Use an address that's yours, since its mail can reset the password. If no secretary can sign in, a new address adds another.
- SMTP is the mail relay's HOST:PORT, and SMTP_LOGIN is user:password@HOST if it needs a login. MAIL_FROM is the sender's address, and SITE_URL is where a mail's links lead. Nobody can be invited without these. To print each mail instead, on your own machine, set just SMTP=log.
