# Reviews

## 2027-01-09, at ac68e7c
I read the server and the page, and ran the built server, with Chromium for the page. I tried marks with papers, runoffs and quorums, a stranger, repeats, double clicks, twelve calls at once, restarts, a stalled server, going offline, Back, two secretaries in one form, an expired invitation, odd names, and a printed record of 70 electors and 8 scrutinies. I saw no ballot lost or miscounted, no wrong winner and no panic.

### Bugs, worst first
Unless it says otherwise, the electors are Aelred, Bede, Cuthbert, Dunstan, Egbert and Felix. Aelred votes before the tellers, who are Cuthbert and Dunstan. The rules are as the form starts them, and scrutiny 1 is open.

1. **A carried ballot that's cast by keyboard shows the tellers whom it names, while the server is slow or out of reach.**
   - Input: Cuthbert offers Aelred's paper, and Dunstan joins. The server stalls (`kill -STOP`), or the device goes offline. Aelred ticks Felix, presses Enter, and answers "Put it in the urn" with Tab and Enter.
   - Right: the screen is the same whatever he chose. SPEC.md says that no screen links a name to a vote, and NOTES.md that a carried ballot is secret from both of its tellers.
   - Seen: the tick goes, but a dark red focus ring stays on Felix's button, under "The ballot of Aelred". When the server resumed, that ballot was counted for Felix. Offline, the ring was still there after the call had failed, which is when he'd ask the tellers for help.
2. **An elector who holds a teller's screen is shown the unannounced count, if that teller calls the paper off from another device.**
   - Input: the other five vote. Aelred's paper goes out on Cuthbert's tablet, and the secretary marks Aelred away. Cuthbert calls it off from his phone, while Aelred has the tablet.
   - Right: the tablet shows no count, as when Dunstan calls it off. NOTES.md says that only tellers see a count until it's confirmed. README.md allows for an elector who presses the teller's button, but Aelred presses nothing.
   - Seen: the tablet changes to "Only the tellers can see this", Bede 4 and Felix 1, with "Confirm the count" and "Object". If Cuthbert hasn't voted yet, it changes to Cuthbert's own ballot, ready to cast. Pressing "Call it off" on the tablet shows the count too, and doesn't ask first.
3. **The secretary isn't offered a way to appoint a teller while a paper is out.**
   - Input: the other five vote. Cuthbert offers Aelred's paper and Dunstan joins, and then neither does any more.
   - Right: the secretary appoints a third teller, who calls it off. That's the way out that README.md gives, under Limits.
   - Seen: "Appoint another teller" goes as Dunstan joins, and no other screen has it. Closing is disabled, and marking all three away changes nothing. It comes back if he proposes to dissolve the election, which then stays in the minutes. It's also missing when both tellers are away and nobody has offered, so nobody who's there can carry Aelred's paper.
4. **The rules, and the record that's signed, can give the wrong number of votes for a scrutiny.**
   - Input: five electors, all with accounts. Bede gets 3 votes and Aelred 2 in each of scrutinies 1 to 3. Those two then stand aside in scrutiny 4, where Bede gets 2 and Aelred 1.
   - Right: "What each scrutiny needs" gives no figure that isn't the one applied when everyone who's called votes. README.md says that the rules which the page reads out are those that are applied.
   - Seen: Bede is rightly elected with 2. But the Rules screen and the record both say that scrutiny 4 needs "3 of 5", so by the record's own rules he fell short.

### For the owner to decide
I tried each of these. The first two aren't in README.md's Limits.
- **One man away can leave a runoff that never closes.** With five electors and Egbert away, scrutinies 1 to 3 split 2 to 2 and closed by themselves. In scrutiny 4 the two leaders stood aside, which left two ballots for a quorum of three. Unless Egbert votes, the election has to be dissolved. Should the last two vote then?
- **If the one elected is away and can't sign in, nobody can answer for him.** He has an account, so a secretary's record of his answer is refused.
- **Whoever can read the data folder can read each vote.** The journal had the totals after each ballot, beside the voter's account.
- **The first teller can mark a carried paper himself,** and it was counted. Either teller can instead call off every paper, so that the elector never votes.
- **Marks can shut out electors who are in the room.** Under a quorum of more than half, marking the last two of six away closed the scrutiny, and a ballot from one of them was refused.
- **A secretary's second account counts as a second man.** One that was invited during the election could propose to dissolve it, and disable the first secretary. The roll also took a second "Bede" with a Cyrillic letter.
- **Two tellers can bury a count,** which nobody else then sees. One alone added 400 lines to the minutes in under a second.
- **Three electors who need three quarters can't elect one of themselves,** and such rules were frozen. Their count of 2 to 1 also showed how two of them had voted.

## 2027-01-09, a second review, at af7572c
The program hasn't changed since the review above, so I looked where that one didn't. With the built server and Chromium, I tried a phone's screen, a session that ends over a ballot, Back to an earlier ballot or after a sign-out, a page whose script doesn't load, leaving the rules form, and the record after a refusal or a set-aside count. I also tried odd dates and addresses, another time zone, two secretaries demoting each other at once, a new ADMIN_EMAIL, a stopped server, a journal cut short, two servers on one folder, and 300 electors through five scrutinies. I saw no miscount and no panic.

### Bugs, worst first
The rules are as the form starts them, and the tellers are Cuthbert and Dunstan.

1. **A teller who is casting his own ballot can cast a named elector's instead, with no warning.**
   - Input: twenty electors, of whom Aelred votes before the tellers. In an open scrutiny, on a screen of 390 by 800, Cuthbert presses "Offer to carry the paper to Aelred", which is just under his own ballot. While he waits, he looks through the last names on that ballot, and Dunstan joins from another device. Cuthbert ticks Thomas, and presses "Cast my ballot" and "Put it in the urn".
   - Right: he's told whose ballot it is before it goes in the urn. NOTES.md says that carrying a ballot doesn't give a teller another vote, and a vote is never taken back. README.md allows for a teller who marks the paper on purpose, but Cuthbert means only to cast his own.
   - Seen: as Dunstan joined, the names moved up a little, and "Call it off" appeared below them. "The ballot of Aelred" was 790 pixels above the top of the screen. The button still said "Cast my ballot", and the question named only Thomas. Cuthbert first learned of it from "The ballot of Aelred is in the urn", and a new offer was refused with "Aelred has already voted". He then cast his own, and Thomas was announced with 2 votes, both Cuthbert's. The record says that Aelred's ballot was carried.
2. **If the first teller's session ends while the elector is marking a carried paper, the teller is shown the choice when he signs in again.**
   - Input: six electors, and Aelred's paper is out on Cuthbert's tablet. Aelred ticks Felix. Cuthbert's session then ends, which I brought about by changing his password from another device. The tablet shows only "Your session has ended" and the sign-in form, so Aelred has to hand it back, and Cuthbert signs in.
   - Right: the paper comes back unmarked. SPEC.md says that no screen links a name to a vote, and NOTES.md that a carried ballot is secret from both of its tellers. Aelred can neither see the tick nor clear it.
   - Seen: "The ballot of Aelred", with Felix ticked. If Aelred had pressed "Cast my ballot", the question came back too, with "It's for Felix" and "Put it in the urn".
3. **After a refusal or a count that's set aside, the rules and the signed record give the wrong majority for the later scrutinies.** This isn't bug 4 above, since everyone votes.
   - Input: seven electors, all with accounts. Scrutiny 1 elects Bede, who declines. In each of scrutinies 2 to 4, Felix gets 4 votes, Aelred 2 and Egbert 1.
   - Right: the rules that are read out agree with what scrutiny 4 was held under. README.md says that they're those that are applied. NOTES.md has voting start again from the first rule, so nobody is elected.
   - Seen: nobody is elected, rightly. But under "What each scrutiny needs", the Rules screen and the record both say that number 4 takes "More than half", "4 of 7", among the three leaders. The record's table has Felix with 4 of 7 in scrutiny 4, and 5 needed. Neither screen says that the rules start again after a refusal, so by the record's own rules Felix was passed over. The figures are the same if scrutiny 1 is set aside instead.

### For the owner to decide
I tried each of these. The gaps in the review above still stand.
- **Stopping the server after an election keeps every vote readable.** README.md says that the store erases old totals within a day, but only a running server does that. After Bede had accepted and the server was stopped cleanly, the folder still had the totals after each of the six ballots, beside the voters' accounts. Starting it again erased them. A house that needs the app for one day may well never do so.
- **The rules form can drop what was entered, and not say so.** I named the tellers and pressed "Canon 119", and then looked at the roll and went Back. The form had its starting rules and no tellers, with no notice. A reload did the same. Changes to plain fields alone did come back, so the secretary may expect these to.
- **Two secretaries can have one name.** The one whom a new ADMIN_EMAIL adds is also called "The secretary". README.md relies on the minutes' names to tell secretaries apart.
- **Two flaws of layout.** On a phone, the button that offers a paper runs off the screen if the name is long (42 characters). A printed table of votes that's longer than a page leaves the first page with only its headings.
