# Notes

## Open questions about the spec
None.

## Rules that must always hold

### Who may see and do what
- **A visitor** can only sign in or choose a password. Nobody gets an account without the secretary's invitation.
- **Anyone with an account** sees the roll, the rules, who has voted so far, who is away, every announced result and the minutes.
- **The secretary** keeps the roll and the accounts, enters and freezes the rules, appoints tellers, marks electors away or back, and opens and closes scrutinies. He may dissolve an election until its first scrutiny opens, and after that only proposes it. He votes only if he's an elector, and sees a count early only if he's a teller.
- **An elector** votes in each scrutiny that he's called to. One whom the frozen rules name votes before the tellers, and an account that he accepts later can't vote.
- **A teller** is an elector who also sees a count once its scrutiny has closed, and confirms it or objects to it. He may agree to a proposal to dissolve, or witness a recorded answer, that isn't his own. He may offer to carry a paper to a named elector, join another teller's offer, or call either off.
- **The one elected** accepts or declines, and needs no witness. If he had no account when the rules were frozen, a secretary records his answer and a teller witnesses it. An account that he's given later can't answer.

### The election
- Each elector votes at most once in a scrutiny, in person, and only while it's open. A vote is never changed or taken back.
- A ballot is cast for an elector from another man's account only if the frozen rules name him, and two different tellers have signed for that one ballot in that scrutiny. Only the first teller's account can cast it.
- Nobody casts a carried ballot without being told whose it is, and a teller's screen keeps no trace of how it was marked.
- Carrying a ballot neither uses a teller's vote nor gives him another.
- A carried ballot is as secret as any other, from both of its tellers too. Once it's cast, the first teller's chapter room shows no count until he takes his screen back.
- However his paper ends, an elector isn't left holding an unannounced count or the teller's own ballot.
- No scrutiny closes while a paper is out, whether by the secretary's hand or because someone is away.
- No scrutiny closes short of its quorum, or with fewer than three ballots, whoever is away.
- A mark never stops an elector from voting in a scrutiny that's open.
- A mark adds no ballot to an urn, and takes none out.
- The urn holds exactly one ballot for each elector who has voted, and it counts for the name that he chose.
- No screen links a name to a vote, not even the voter's own once his ballot paper has gone. Nobody sees a count while its scrutiny is open, and a closed scrutiny never opens again.
- A result stands only after two different tellers have confirmed it. Until then only tellers see it, and afterwards it never changes. The house reads it as it was announced.
- Majorities are computed exactly, in whole votes. Nobody is elected with fewer than the rule asks, and nobody who has enough is passed over.
- Neither the rules as they're read out nor the record give a scrutiny another majority than the one applied.
- The rules, the electors and the eligible names are frozen before the first scrutiny, from what was proposed and the roll, and never change afterwards.
- When rules are frozen, every elector has accepted an account of his own, but for those who are named to vote before the tellers, who haven't.
- Only one election is under way at a time. Its tellers are electors who have accounts, and can be added but not removed.
- Each scrutiny's majority and names follow from the frozen rules and the scrutiny before it. Voting goes on until someone accepts, everyone eligible has declined, or the election is dissolved.
- Someone who has declined isn't on a later ballot of that election.
- Once voting has begun, no election is dissolved, and no answer is given in another monk's name, without two different people: a secretary and a teller.
- A teller signs just what he was shown. If it has since lapsed, or been withdrawn or replaced, he's refused.
- An election that has ended never changes, and nor does a line of the minutes.

## Other rules
- The electors are the monks whose standing on the roll is Elector. One who is in chapter but not voting may still be chosen, and one in temporary vows may not.
- The next election's rules start as a copy of the last one's, with the electors who voted before the tellers still named.
- The "Canon 119" button sets that canon's scrutinies, seniority by age, a quorum of more than half, a majority of the ballots cast with blanks included, and that the last two vote. The secretary may change those afterwards. The other button sets only its scrutinies.
- Wherever a scrutiny gives a tie to the senior, the rules, the chapter room and the record say whether that's by age or by profession.
- Ages and years of profession are whole years on the day of the election. Someone born on 29 February turns a year older on 1 March in a common year.
- The rules can't be frozen for a day that has passed, and no scrutiny opens before that day. The server has no time zone, so a day counts while it's that day anywhere on Earth.
- Freezing needs at least three electors, at least one eligible name, and at least two tellers. Each elector who has no account, or hasn't accepted his invitation, is listed by name as an obstacle, unless he's named to vote before the tellers.
- A named elector counts in the three electors, the quorum and the majority. He's listed as an obstacle if he has accepted an account, or is proposed as a teller. A named monk who isn't an elector is ignored, and isn't copied to the next election's rules.
- An eligible monk who isn't an elector holds nothing up. If he hasn't accepted his invitation by the freezing, he has no account for that election.
- An election that was frozen with an unaccepted invitation, by an earlier release, keeps that account. It needs the second signatures like any other.
- Rules that can elect nobody may be frozen. If they never ease, the election has to be dissolved.
- The last rule in the list is repeated until someone is elected.
- Wherever the rules are read out, each goes by its place, as in "Rule 4", which needn't be a scrutiny's number. They say that voting starts again from the first after a refusal, and that a scrutiny which is set aside is held again under the same one.
- A rule's figure, such as "5 of 7", is for when every elector names someone. It adds "or fewer in a runoff" if the rule could leave two names who stand aside.
- The record gives the rule of each scrutiny that has been opened, in earlier elections too. It adds the votes that were needed only once the count is announced.
- A scrutiny closes by itself when everyone has voted but for those who are away, whether a ballot, a marking or a calling off comes last. The secretary may close it sooner once the quorum has voted.
- It needs its quorum to close by itself, so under a quorum of "All" a mark closes nothing. It also waits for a paper that's out to a man who's away.
- A secretary may mark an elector away or back at any time while an election is under way, and the chapter room shows everyone who is away. The mark lasts from one scrutiny to the next, and each election begins with nobody away.
- Marking a monk who isn't an elector is refused. So is marking one away who already is, or back who isn't away.
- One who is away may still be chosen, answer and act as a teller, and counts in the quorum and the majority as before. A paper may be carried to him if he's named.
- His ballot, whether his own or a carried one, ends the mark, and the minutes have no line for that. A ballot that he cast before he was marked stays in the urn, and doesn't end it.
- The minutes give each marking, with who made it. When a scrutiny closes by itself without someone, they name him.
- While a scrutiny is open, the page asks the secretary before it marks anyone away, since that may close it.
- While a scrutiny is open, a teller may offer to carry the paper to a named elector who's called and hasn't voted. It's out once a different teller joins him. Either may have voted, or be standing aside.
- One paper is offered or out at a time, and the chapter room shows everyone whose it is and who carries it. While an offer waits, the secretary may appoint another teller there.
- A paper that's out appears wherever the first teller has the chapter room open, which then offers none of his own acts, as a teller or a secretary, but calling it off. The elector may name either teller, and himself only if the rules allow.
- As a paper goes out, its heading comes into view. Its button and its question both name the elector.
- Once he has said to put it in the urn, the paper is shown unmarked from its heading, whatever he chose. If the call fails, he has to mark it again.
- A paper that's out comes back unmarked, with no question, after its teller signs in again, or after a reload or Back.
- A paper that's called off can be offered afresh, and that's a new offer. One that nobody has joined lapses at the closing, and any lapses if the election is dissolved.
- After a carried ballot, the first teller's chapter room only asks for the screen to be handed back. That lasts until he takes it back, even through a reload or the end of the election.
- It asks the same, and says that nothing was cast, if a paper that's out is called off by any teller, or its election is dissolved. A fresh offer from that teller ends this too. An offer that nobody has joined asks for nothing.
- It asks on every device of his, and taking it back on one does so on all.
- The minutes give each offer, joining, calling off and carried ballot, with who took part.
- For each scrutiny that's announced or set aside, the record names those who were away, the others who were called and didn't vote, and each whose ballot was carried, with his two tellers. That goes for earlier elections too.
- A monk was away for a scrutiny if he was called, cast no ballot, and was marked away when it closed, by itself or by hand. A later marking doesn't alter that.
- A ballot may be left blank. Nobody is elected with no votes.
- Only a name that got a vote can be a leader. If fewer than two did, the field stays as it was.
- Seniority settles a tie for the last place among the leaders. It goes by profession or by age, as the rules say, then by the other, and then by who was put on the roll first.
- If the rules say so, the last two in a narrowed field don't vote, unless that would leave fewer than three voters. Those who are away count among the three.
- One teller can't block a count, and two who object set it aside. If two disagree, one changes his mind or the secretary appoints another. There's no limit on how many counts are set aside.
- A teller can change his verdict until the count is settled, as often as he likes. An objection needs a reason, which goes in the minutes.
- A count is announced in full even if it shows how someone voted, and a runoff is held however small the house.
- A vote is secret from every screen, but not from whoever can read the server's data folder or a backup.
- A count that's set aside is never announced, and its scrutiny is held again under the same rule.
- A proposal to dissolve needs a reason, which the chapter room shows to everyone. The election goes on as usual until a teller agrees, and is then dissolved with that reason.
- One proposal stands at a time, and a second is refused. Any secretary may withdraw it. It lapses when a count is announced or set aside, or an answer takes effect.
- A recorded answer is shown as waiting until it's witnessed, and no scrutiny follows meanwhile. Any secretary may withdraw it, and has to before another is recorded.
- People are told apart by their accounts, so the secretary and the teller who sign are two different accounts.
- The minutes give each proposal, recorded answer, withdrawal and signature, with who made it, and say when a proposal lapses.
- A record has one table of votes for every six scrutinies, so that it fits on paper.
- After a refusal, voting starts again from the rule of the first scrutiny, with every eligible name except those who have declined.
- If everyone eligible declines, the election ends with no abbot.
- During an election, an account that was frozen with an elector or an eligible name can't be disabled or withdrawn.
- Giving a monk another address withdraws his earlier invitation, unless it has been accepted or has a part in the election under way. An accepted account stays until the secretary disables it.
- An account goes by its monk's name while it's his, and otherwise by the name that it was invited under. The minutes call an elector or an eligible monk by his frozen name, and anyone else who bears one of those names "A secretary".
- No two monks on the roll share a name or an account. Names that differ only in case, spacing or invisible characters count as the same. A monk whose account is disabled or withdrawn has none, until the secretary gives him one again.
