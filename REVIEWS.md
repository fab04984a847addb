# Reviews

## 2027-01-08, at 708a79f
One small bug was found. None was found in places, moves, fees or who sees what.

### Bug: an answer is shown under a question that it doesn't answer
- **Input.** Cy's report is sent back with "Did you use salt?". She types "Yes, I did." and presses Send my report, on a connection that takes two seconds. Meanwhile the editor asks "Did you skip step 2?" in place of the first question.
- **Right answer.** She's stopped and shown the new question, or else the editor is shown the one that she answered. The editor judges the report and the recipe by that pair, and README.md gives a tester seven days to answer a question. NOTES.md doesn't name this case.
- **What it did.** It took the report. The editor's card reads "The editor asked: Did you skip step 2?" and then "Yes, I did.", with no warning. Cy is mailed the notice of the second question, with its seven days, though her report can no longer be changed. The same happens on a good connection if the question is replaced while she's typing: its words change above her form, and her press isn't stopped.

### For the owner to decide
Each of these was seen, and may be deliberate. README.md or NOTES.md names the first five.
1. **A tester who has cooked can go unpaid.** An editor released Cy two weeks before her date, while she was typing her report.
2. **The seven days run while a tester is disabled.** An editor questioned Cy's "Didn't work", disabled her, and released her after seven days, a week before her date. Her report was deleted unpaid. Once the recipe was closed, the desk called it Passed on the one other report.
3. **Anyone can take a held place, or read a method and leave no trace.** An expert with a wood stove changed her profile to a beginner on gas, claimed, read the method and gave the place back. The editor's page then said "Nobody has claimed a place yet."
4. **An old recipe can be Passed on a method that nobody cooked.** In the build at 2f07c6b, its one report was accepted and its method was then replaced. After the upgrade the desk says Passed.
5. **Claims and questions from that build aren't protected.** After the upgrade, an edit brought a tester's date from 1 June to 9 January, and a tester who had just been asked a question was released at once.
6. **Claiming in place of moving costs the better terms.** With round 1 at $10 for 20 June and round 2 at $8 for 15 June, round 2's page offers Cy both buttons. "Claim a place" asks nothing, gives her $8 and 15 June, and takes the move away until she gives that place back.
7. **Two recipes with one title look the same to a tester.** With places on Soup in two books, My tests lists "Soup" twice, and a release's mail says not to cook "Soup". Neither names the book.

### What was tried
- **On the built server:** 60 recipes with 30 testers claiming at once, each followed by a new round in which moves, repeated moves, claims and releases raced. Every round could still meet its requirements, and nobody lost a place, a kitchen or a fee by moving. Also one payment recorded five times at once, editors' lists asked for by a tester and a visitor, a kill and restart, and an upgrade from 2f07c6b.
- **At size:** 1,000 recipes with 12,000 accepted reports. The fees added up to the cent, and the board, the desk and the payments each answered within 0.1 s.
- **On the page:** the longest texts, in emoji, and a date in 9999, through a claim, a new round and a move. Fees such as "12,50" and "1,000" in English and German, and bad round numbers in addresses. A move over a failing network, a role that changes under an open page, unsent reports in two rounds, and a new recipe whose reply is lost. Random clicks by a tester and an editor together, and the results and the move's confirmation on a phone.
- **The proofs:** a copy with five slips still passed `stet prove`. They were a day that passes too early, a sent-back report that isn't its tester's turn, a wrong fee on the board and on a claim's card, and a board that leaves out open recipes. README.md now says once, for all its rules, that these are only tested.
