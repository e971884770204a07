# Scrutiny

Scrutiny is a web app in which a monastic community elects its abbot, with no nominations, by a series of secret ballots called *scrutinies*.

The secretary keeps the roll, enters the house's rules and freezes them. The electors then vote, and two tellers confirm each count. The app declares a winner or sets up the next scrutiny, and voting resumes if the winner declines. Each election leaves a record to print and sign.

A scrutiny doesn't wait for an elector whom the secretary has marked *away*. An elector who has no account can be *named* in the rules, and two tellers then carry a *paper* to him on the first one's screen.

## Holding a small election
You need Stet, and Node 22.15 or later. In this folder, start the server:

    ADMIN_EMAIL=you@example.com ADMIN_PASSWORD=a-long-password stet run

You'll play the secretary and three monks in one browser, and press "Sign out" to change from one to another.

1. **Sign in.** Once the server says that it's listening, open http://127.0.0.1:8080, and sign in with that address and password. You'll see "No election has been called."
2. **Make up the roll.** Press "Make up the roll", and use "Add a monk" to enter Aelred, Bede and Cuthbert. Have each born on 1 January 1970 and professed on 1 January 2000, and tick "Ordained priest".
3. **Invite them.** Press "Invite" beside each, and give aelred@example.com, bede@example.com and cuthbert@example.com. The server prints each invitation in place of mailing it. Open each link, and set a password. After the last, press "Sign in with it", and sign in as the secretary.
4. **Enter the rules.** Press "Enter the rules", choose Aelred and Cuthbert under "Tellers", and press "Save the rules". You'll see that rule 1 takes two thirds, which is "2 of 3".
5. **Begin.** Press "Freeze the rules", "Freeze" and "Open scrutiny 1". You'll see "0 of 3 have voted".
6. **Vote.** As Aelred, tick Bede, and press "Cast my ballot" and "Put it in the urn". You'll see "Your ballot is in the urn." Then vote for Aelred as Bede, and for Bede as Cuthbert. That last ballot closes the scrutiny.
7. **Confirm the count.** Cuthbert is a teller, so he's shown the count, with "If it's confirmed: Bede is elected." Press "Confirm the count" as Cuthbert, and again as Aelred. Everyone now sees "Bede is elected".
8. **Answer.** As Bede, press "I accept" and "Accept". You'll see "Habemus abbatem".
9. **Print the record.** Press "Read the record" and "Print". It begins "Bede was elected, and accepted." The table below comes next, and then who took part, the rules, the minutes and lines to sign on.

| Name | Scrutiny 1 |
|-|-|
| Bede | 2 |
| Aelred | 1 |
| Blank | 0 |
| Ballots cast | 3 |
| Needed to elect | 2 |

Stop the server with Ctrl-C. It saves in the folder data/, so delete that to start afresh.

## What's proved, and what's only tested
What's *proved* holds for every input to the server. What's *only tested* has held in the examples and generated elections that were tried. Everything on the page is only tested, including that it hides a choice once it's made.

### The roll and the rules
These are proved:
- Only a secretary keeps the roll, enters and freezes rules, appoints tellers, opens a scrutiny or marks an elector away.
- No two monks share an account or exactly the same name. A monk may be chosen exactly when his standing, orders, age and years of profession meet the rules.
- An election is frozen with the rules and tellers that were proposed, and with just the roll's electors and eligible names, in order of seniority. It has at least three electors, two tellers and one name, and nobody is away.
- Every elector has by then accepted his invitation, unless he's named. An eligible monk who hasn't accepted has no account for that election.
- The frozen rules and names never change, no teller is removed, and no other election begins meanwhile. An elector's or an eligible monk's account can't be disabled or withdrawn until the end, and a secretary can't set anyone's password.

It's only tested that the secretary can keep the roll, freeze sound rules and appoint a teller, and that names which differ only in case, spacing or invisible characters count as the same. So are who may sign in or invite, and when a day begins and ends.

### Voting
These are proved:
- An elector who is called can vote once in an open scrutiny, and never twice. He does so from his own account, unless he's named.
- His ballot goes to the name that he chose, or counts as blank. Nothing else changes the *urn*, which holds the scrutiny's totals.
- A scrutiny closes by itself when everyone has voted. It also does when the rest are all away, the quorum has voted and no paper is out. Only a secretary can close it sooner, and only with its quorum, which is never under three. It never opens again.
- A mark of being away stops no ballot while the scrutiny is open, and ends only by a secretary's act or that elector's ballot. A secretary's marking is refused exactly when the election isn't under way, the monk isn't an elector, or he's already marked that way.

It's only tested that the chapter room shows who has voted, who is away and the quorum, and that a vote survives a lost reply, a race or a crash.

### Carried papers
A paper is *out* once a second teller has joined the one who offered it. These are proved:
- A named elector's ballot is cast only on a paper that two different tellers signed for in that scrutiny, and only once, from the first one's account. It changes nobody else's vote.
- Only a teller can call off a paper, which casts nothing. While one is out, its scrutiny can't close with anyone yet to vote.
- A paper that's out leaves the first teller's screen *lent* when it's cast, when its election is dissolved, or when it's called off with anyone yet to vote. He's then sent no unannounced count, and only his own account can end that.

It's only tested that the paper shows on his screen alone, says whose it is, and looks the same afterwards whatever was chosen, which is tried in Chromium alone. So is the rule that a lent screen hides his own ballot and the announced counts too.

### Counts and results
These are proved:
- A count is announced only when two different tellers have confirmed it. They're sent the urn's totals to check, and those are what's announced, never to change.
- Each majority and quorum is exact in whole votes. A monk is elected exactly when he has the majority and more votes than any other, or wins a tie as the senior where the rule allows.
- A count that elects nobody or is set aside is followed by another scrutiny, whose majority, names and voters follow from the frozen rules. Nobody who has declined is on a later ballot, and a refusal ends the election only if no eligible name is left.
- A narrowed field has as many leaders as the rule says, unless fewer got a vote, and each is ahead of everyone who's dropped. If fewer than two got a vote, the field stays as it was. The last two stand aside if the rules say so and three other electors are left.

### Answering and dissolving
These are proved:
- Only the one elected answers, unless he had no account at the freezing. Then a secretary records his answer, and it takes effect only when a different person, who is a teller, witnesses it.
- A secretary dissolves an election alone only until its first scrutiny opens. After that he proposes it, and a different person, who is a teller, has to agree. No proposal outlasts a settled count or an answer.
- A teller can sign exactly when what he was shown still stands and isn't his own, and that's what takes effect.

It's only tested that a proposal lapses no sooner than it should, and that only a secretary withdraws one or an answer. So is the rule that a proposal, an answer or a paper which is made again counts as new.

### The record
These are proved:
- An election that has ended never changes, and nor does any line of the minutes.
- The record is sent each announced count with its votes, the votes needed and its winner, and each opened scrutiny with the majority that it was held under.
- The name chosen for a secretary in the minutes is his frozen one, if he's an elector or eligible. No other secretary goes by exactly such a name, unless a monk is called "A secretary".

The rest of the record is only tested: that each act is in the minutes, who became abbot, who took part, and how the rules are read out. A printed record is tested to fit the width of A4, but not for its page breaks.

### Secrecy
These are proved:
- Whichever allowed ballot a voter casts, everything in the app's tables outside the urns is the same, including the minutes. That leaves out the store's journal (see Limits).
- The reply to a vote or a confirmation says nothing of what's in an urn. Nor does the chapter room or a record until the count is announced, except to a teller who is checking it. No other call can read an urn's totals.

It's only tested that no other reply or refusal gives a vote away, and that the log doesn't.

### Where the proofs stop
They take Stet's store, accounts and calendar on trust, so two people means two accounts. They don't say that a scrutiny can always close, that the rules can elect anyone, or that a count hides each vote. They say nothing of a call that's slow or panics, or of data that another release saved. So the tests compare generated elections with plain models, and open the first release's data.

## Limits
### Whom you have to trust
- **Whoever runs the server can read every vote.** The store's journal, in the data folder, has the totals after each ballot and who cast it. A running server erases old totals within a day, but a stopped one keeps them until it's next started, and a backup keeps them for good.
- **The secretary answers for the roll and the accounts.** The app knows only that someone has accepted each address that he typed. So before the freezing, each elector should check that he can sign in, and the house should check who is named. Nothing stops two names that look alike in different alphabets, and one secretary can demote or disable another.
- **One man with two accounts counts as two.** A secretary who is a teller could invite himself as another secretary, propose or record from that account, and sign from his own. The minutes name both, so the house should know who each secretary is. Two can both be called "The secretary", since each new ADMIN_EMAIL gets that name.
- **A mark is the secretary's word.** He can mark a man away who is in the room, and the scrutiny then closes without him once the others have voted. The chapter room shows the mark, and the minutes say who made it.
- **The app can't see whose hand marks a carried paper.** The first teller could mark it, watch or record it, so the second should go with him. The elector holds that teller's session, and could press his button or leave for the other screens. The teller should take the screen back only once it's in his hands, since doing so on his phone does it on the tablet too.
- **One teller can keep a named elector from voting,** by calling off each paper. Two can hold a scrutiny open by leaving one out, until the secretary appoints a third who calls it off. The minutes show both.
- **Two tellers can set aside every count that they dislike,** unseen by anyone else, and they may be on the ballot themselves. The minutes have their reasons.
- **The minutes can grow without limit.** A teller or a secretary can do and undo an act without end, and a script added 6 MB in three seconds.

### Small houses and absent monks
- **A count can give votes away,** as it would on paper, and is announced all the same. That's so if it's unanimous, or if a man gets every vote but one where nobody may vote for himself. Under that rule, a runoff with no blank shows all the votes in a house of three, and in a house of four it shows the other two voters each other's.
- **Rules that can elect nobody aren't refused.** With three electors and no vote for oneself, none of them can get three quarters, or more than two thirds. If such rules never ease, the election has to be dissolved.
- **With five electors and one away, a runoff can't reach its quorum** if the last two stand aside. He has to vote, or the election has to be dissolved.
- **Nobody can answer for a winner who has an account and is away.** He has to sign in himself.

### Flaws in the page
- "Appoint another teller" is missing while a paper is out, and when both tellers are away and nobody has offered a paper. It appears if the secretary proposes to dissolve.
- The rules form loses the tellers and the Canon 119 settings if it's left unsaved, and it numbers its rules as scrutinies.
- A long name with no space or hyphen runs off the ballot on a phone's screen, though the offer button wraps it. A long table of votes leaves the first printed page nearly empty.

## Working on it
NOTES.md has the rules that this page leaves out, and AGENTS.md says where things are in the code.

    stet run --watch     # serves the page at port 8081, so change an invitation's link to match
    stet test --scripts  # runs the tests; without Chromium, add --skip-without-chromium
    stet prove           # proves the claims
    stet accept          # records the saved types, after they change

## Stet's parts
The page uses the starter's look, data_table, dialog, menus, toasts, MultiSelect and icons. It leaves out extra/sortable for the list of scrutinies, since the first has to stay open to all, and a row is changed in place faster than it's dragged. It leaves out widgets/tabs, since each screen has its own address.

## Putting it online
Stet's pages are experimental.

For a hosting service, run `stet release --verify --target x86_64-linux-gnu` and then `stet deploy docker`, which adds a Dockerfile and out/backup. Ship everything in out/, and give it these settings. `stet doc DEPLOY BACKUPS` has the rest. Back up before you upgrade, since an earlier release may refuse what a later one has saved, such as who is away. A page that's open during an upgrade may ask to be reloaded.
- HOST=0.0.0.0 serves other machines, and PORT is 8080 by default. HOSTS lists the names that people call it by, separated by commas, such as notes.example.com or a router's nas.lan or nas.fritz.box. The server refuses any other, apart from an address or a local name such as localhost.
- STET_BEHIND_PROXY=https says that a proxy in front of it handles TLS. With no proxy, as on a local network, set it to `none`. Passwords and cookies then travel unencrypted.
- DATA is the folder that it saves in, which has to be on a disk that lasts. After the first start, set DATA_THERE=1, so that it won't start empty if that disk is missing. Back it up with `out/backup --from FOLDER --to NEW_FOLDER`, and never with cp.
- ADMIN_EMAIL and ADMIN_PASSWORD add a secretary. Use an address that's yours, since its mail can reset the password. If no secretary can sign in, a new address adds another.
- SMTP is the mail relay's HOST:PORT, and SMTP_LOGIN is user:password@HOST if it needs a login. MAIL_FROM is the sender's address, and SITE_URL is where a mail's links lead. Nobody can be invited without these. To print each mail instead, on your own machine, set just SMTP=log.
