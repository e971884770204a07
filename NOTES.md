# Notes

## Open questions about the spec
None.

## Rules that must always hold

### Who may see and do what
- **A visitor** can only sign in or choose a password. Nobody gets an account without the secretary's invitation.
- **Anyone with an account** sees the roll, the rules, who has voted so far, who is away, every announced result and the minutes.
- **The secretary** keeps the roll and the accounts, enters and freezes the rules, appoints tellers, marks electors away or back, and opens and closes scrutinies. He votes only if he's an elector, and sees a count early only if he's a teller.
- **An elector** votes in each scrutiny that he's called to. One whom the frozen rules name votes before the tellers, and an account that he accepts later can't vote.
- **A teller** is an elector with an account, and can be added but not removed. He sees a count once its scrutiny has closed, and confirms it or objects to it. He may offer a paper to a named elector, join another teller's offer, or call a paper off.
- **The one elected** accepts or declines, and needs no witness. If he had no account when the rules were frozen, a secretary records his answer, and an account that he's given later can't answer.

### The election
- The rules, the electors and the eligible names are frozen before the first scrutiny, from what was proposed and the roll, and never change. By then every elector has accepted an account of his own, but for those who are named, who haven't.
- One election is under way at a time. It goes on until someone accepts, everyone eligible has declined, or it's dissolved. It never changes after that, and a line of the minutes never changes at all.
- Each scrutiny's majority and names follow from the frozen rules and the scrutiny before it, and leave out anyone who has declined. Neither the rules as they're read out nor the record give it another majority.
- Once voting has begun, it takes two different accounts, a secretary's and a teller's, to dissolve an election or to answer in another monk's name. A teller signs just what he was shown, and is refused if that has since lapsed, or been withdrawn or replaced.

### Votes and counts
- Each elector votes at most once in a scrutiny, in person, and only while it's open. The urn holds exactly one ballot for each who has voted, for the name that he chose, and it's never changed or taken back.
- A mark of being away never stops an elector from voting in an open scrutiny, and neither adds a ballot to an urn nor takes one out.
- No scrutiny closes short of its quorum, with fewer than three ballots, or while a paper is out, whoever is away. A closed one never opens again.
- No screen links a name to a vote, not even the voter's own once his ballot has gone. Nobody sees a count while its scrutiny is open.
- A result stands only after two different tellers have confirmed it. Until then only tellers see it. Afterwards it never changes, and the house reads it as it was announced.
- Majorities are computed exactly, in whole votes. Nobody is elected with fewer than the rule asks, and nobody who has enough is passed over.

### Carried papers
- A ballot is cast for an elector from another man's account only if the frozen rules name him, and two different tellers have signed for that one paper in that scrutiny. Only the first teller's account casts it, which neither uses his own vote nor gives him another.
- Nobody casts a carried ballot without being told whose it is. It's as secret as any other, from both of its tellers too, so their screens keep no trace of how it was marked.
- However his paper ends, an elector isn't left holding an unannounced count or the teller's own ballot.

## Other rules

### The roll and the accounts
- The electors are the monks whose standing on the roll is Elector. One who is in chapter but not voting may still be chosen, and one in temporary vows may not.
- Giving a monk another address withdraws his earlier invitation, unless it has been accepted or has a part in the election under way. An accepted account stays until the secretary disables it. A monk whose account is disabled or withdrawn has none, until he's given one again.
- An account goes by its monk's name while it's his, and otherwise by the name that it was invited under. The minutes say "A secretary" for one who has no part in the election, but bears the name of a monk who has.

### Entering and freezing the rules
- The next election's rules start as a copy of the last one's, with the same electors named. A named monk who isn't an elector is ignored, and isn't copied.
- The "Canon 119" button sets that canon's scrutinies, seniority by age, a quorum of more than half, a majority of the ballots cast with blanks included, and that the last two vote. The secretary may change those afterwards. The other button sets only its scrutinies.
- The obstacles to freezing list by name each elector who hasn't accepted an account and isn't named, and each named one who has accepted or is proposed as a teller. An eligible monk who isn't an elector holds nothing up.
- The rules can't be frozen for a day that has passed, and no scrutiny opens before that day. The server has no time zone, so a day counts while it's that day anywhere on Earth.
- Ages and years of profession are whole years on the day of the election. Someone born on 29 February turns a year older on 1 March in a common year.

### From one scrutiny to the next
- A count that elects nobody moves voting on to the next rule, and the last is repeated until someone is elected. After a refusal, voting starts again from the first, with every eligible name that's left.
- A ballot may be left blank, and nobody is elected with no votes.
- Seniority settles a tie for the last place among the leaders. It goes by profession or by age, as the rules say, then by the other, and then by who was put on the roll first.
- Named electors and those who are away count like any others in the quorum, in the majority, and wherever three electors or voters are needed.
- One teller can't block a count, and two who object set it aside. It's then never announced, and the scrutiny is held again under the same rule. Until a count is settled, a teller can change his verdict, and the secretary can appoint another teller. An objection needs a reason.

### Being away
- A secretary may mark an elector away or back at any time in an election. While a scrutiny is open the page asks before marking anyone away, since that may close it.
- A mark lasts from one scrutiny to the next, until a secretary ends it or the elector casts a ballot. One that he cast before he was marked doesn't end it. Meanwhile he may still be chosen, answer, act as a teller or have a paper carried to him.

### Carrying a paper
- While a scrutiny is open, a teller may offer a paper to a named elector who's called and hasn't voted. Either of its tellers may have voted, or be standing aside. One paper stands at a time, and the chapter room shows everyone whose it is and who carries it. While it waits to be joined, the secretary may appoint another teller there.
- A paper that's called off can be offered afresh, as a new one. One that nobody has joined lapses at the closing, and any lapses if the election is dissolved.
- A paper that's out appears wherever the first teller has the chapter room open, which then offers none of his own acts, as a teller or a secretary, but calling it off. Its heading comes into view, and its button and its question name the elector. He may vote for either teller, and for himself only if the rules allow.
- It's shown unmarked from its heading, with no question, once he has said to put it in the urn, and after a sign-in, a reload or Back. If the call fails, he has to mark it again.
- However a paper that's out ends, the first teller's chapter room only says whether it was cast, and asks for the screen to be handed back. That lasts on all his devices until he takes it back on one, even through a reload or the end of the election. If nothing was cast, a fresh offer from him ends it too. A paper that nobody has joined asks for nothing.

### Dissolving, and answering for another
- A proposal to dissolve needs a reason, which the chapter room shows to everyone. The election goes on as usual until a teller agrees. The proposal lapses when a count is announced or set aside, or an answer takes effect.
- A recorded answer is shown as waiting until it's witnessed, and no scrutiny follows meanwhile.
- One proposal and one recorded answer stand at a time, and any secretary may withdraw either.

### The minutes, the record and the rules as they're read out
- The minutes give each marking, offer, joining, calling off, carried ballot, objection, proposal, recorded answer, withdrawal and signature, with who took part and any reason. They say when a proposal lapses, and name anyone whom a scrutiny closed by itself without. They have no line for a mark that a ballot ends, or a paper that lapses.
- Wherever the rules are read out, each goes by its place, as in "Rule 4", which needn't be a scrutiny's number, and they say what follows a refusal or a count that's set aside. A figure such as "5 of 7" is for when every elector names someone, and adds "or fewer in a runoff" if the rule could leave two names who stand aside.
- Wherever a tie goes to the senior, the screen says whether that's by age or by profession.
- A record gives the rule of each scrutiny that has been opened, and the votes that were needed once its count is announced. It has one table of votes for every six scrutinies, so that it fits on paper.
- For each scrutiny that's announced or set aside, it names those who were called and didn't vote, and says which of them were marked away when it closed. It also names each whose ballot was carried, with his two tellers.

### Data from an earlier release
- An election that was frozen with an unaccepted invitation keeps that account. It needs the second signatures, and has a full record, like any other.
