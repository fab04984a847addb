# Reviews

Both bugs below have since been fixed, as have points 6, 10 and 11, and the hidden failure in 2. README.md gives the rest as limits.

## 2027-01-08, at 708a79f
One small bug was found. None was found in places, moves, fees or who sees what.

### Bug: an answer is shown under a question that it doesn't answer
- **Input.** Cy's report is sent back with "Did you use salt?". She types "Yes, I did." and presses Send my report, on a connection that takes two seconds. Meanwhile the editor asks "Did you skip step 2?" in place of the first question.
- **Right answer.** She's stopped and shown the new question, or else the editor is shown the one that she answered. The editor judges the report and the recipe by that pair, and README.md gives a tester seven days to answer a question. NOTES.md doesn't name this case.
- **What it did.** It took the report. The editor's card reads "The editor asked: Did you skip step 2?" and then "Yes, I did.", with no warning. Cy is mailed the notice of the second question, with its seven days, though her report can no longer be changed. The same happens on a good connection if the question is replaced while she's typing: its words change above her form, and her press isn't stopped.

### For the owner to decide
Each of these was seen, and may be deliberate. README.md or NOTES.md names the first five.
1. **A tester who has cooked can go unpaid.** An editor released Cy two weeks before her date, while she was typing her report.
2. **The seven days run while a tester is disabled.** An editor questioned Cy's "Didn't work", disabled her, and released her after seven days, a week before her date. Her report was deleted unpaid. Once the recipe was closed, the desk called it Passed on the one other report.
3. **Anyone can take a held place, or read a method and leave no trace.** An expert with a wood stove changed her profile to a beginner on gas, claimed, read the method and gave the place back. The editor's page then said "Nobody has claimed a place yet."
4. **An old recipe can be Passed on a method that nobody cooked.** In the build at 2f07c6b, its one report was accepted and its method was then replaced. After the upgrade the desk says Passed.
5. **Claims and questions from that build aren't protected.** After the upgrade, an edit brought a tester's date from 1 June to 9 January, and a tester who had just been asked a question was released at once.
6. **Claiming in place of moving costs the better terms.** With round 1 at $10 for 20 June and round 2 at $8 for 15 June, round 2's page offers Cy both buttons. "Claim a place" asks nothing, gives her $8 and 15 June, and takes the move away until she gives that place back.
7. **Two recipes with one title look the same to a tester.** With places on Soup in two books, My tests lists "Soup" twice, and a release's mail says not to cook "Soup". Neither names the book.

### What was tried
- **On the built server:** 60 recipes with 30 testers claiming at once, each followed by a new round in which moves, repeated moves, claims and releases raced. Every round could still meet its requirements, and nobody lost a place, a kitchen or a fee by moving. Also one payment recorded five times at once, editors' lists asked for by a tester and a visitor, a kill and restart, and an upgrade from 2f07c6b.
- **At size:** 1,000 recipes with 12,000 accepted reports. The fees added up to the cent, and the board, the desk and the payments each answered within 0.1 s.
- **On the page:** the longest texts, in emoji, and a date in 9999, through a claim, a new round and a move. Fees such as "12,50" and "1,000" in English and German, and bad round numbers in addresses. A move over a failing network, a role that changes under an open page, unsent reports in two rounds, and a new recipe whose reply is lost. Random clicks by a tester and an editor together, and the results and the move's confirmation on a phone.
- **The proofs:** a copy with five slips still passed `stet prove`. They were a day that passes too early, a sent-back report that isn't its tester's turn, a wrong fee on the board and on a claim's card, and a board that leaves out open recipes. README.md now says once, for all its rules, that these are only tested.

## 2027-01-08, a second look, at 7afbcc1
This looked where the review above didn't, and found one more small bug. No code has changed since that review, so its bug is still open.

### Bug: after a move, the next round takes over the tester's page
- **Input.** Cy opens "Soup (round 1)" from My tests, and moves her place to round 2. She leaves the page open, and begins her report. The editor then starts round 3, with barley in place of rice.
- **Right answer.** Her page stays on round 2, with its method, her form and the notice of a newer round. NOTES.md says that a moved place is an ordinary one, and that the page shows the round that the link names or else the newest in which she has a place. Nothing that she opened names round 3. The page does stay if she moves from /recipes/ID with no round in the address.
- **What it did.** It changed to "Soup (round 3)" by itself, with barley, a locked method and "Claim a place", and her form went. A reload gave round 3 again. Nothing is lost: a notice tells her to cook what she claimed, and "Round 2" brings back the method and what she had typed.

### For the owner to decide
Each of these was seen, and may be deliberate. The numbers go on from the list above.

8. **A mail can be lost, and no screen says so.** The relay was down for four days, during which Cy was asked a question and Di was released. Neither mail ever came. Cy's seven days ran out, and her report was deleted unpaid. Di was never told not to cook. On the built server, a question's mail was given up after one "552 mailbox full". NOTES.md doesn't list these among the mails that are dropped.
9. **A worthless report can't be turned down.** Cy took the only place and reported "x". Each time that it was sent back, she sent it again unchanged on the sixth day. After four turns she was past her date, wasn't overdue and couldn't be released. The editor has to pay her, disable her and wait out a question, or start a new round.
10. **An answer replaces the report.** Cy reported "It curdled at step 2.", and was asked "Did you use salt?". Her only box for the answer is "What happened?", which holds her report. She typed "Yes, I did." over that, and the editor's card then had nothing about curdling.
11. **A tester can take a failure off the record.** Cy's "Didn't work" was sent back, and she gave her place back, which deleted it. After the due date the desk called the recipe Passed on the one other report. This is like 2, but takes no release.
12. **Extra time can be taken back without a word.** Cy claimed for 15 March, and an edit made her date 30 March. On 20 March another made it that same day, and she was overdue at noon UTC on the next, with no mail. NOTES.md allows this.
13. **An editor can accept and record their own work through a second account.** The editor ed@ joined as ed+1@, claimed and reported, and then accepted that report and recorded its $40 as ed@. "Never their own" goes by the account.
14. **Two testers with one name look the same to an editor.** Two Ann Lees on gas had identical cards, each with "Release the place". Their rows under Paid were identical too, and read as one fee paid twice. Only the fees that are still owed show an address.

### What was tried
- **Mail, through a relay on the loopback address:** one recipient that hangs, one that's deferred and one that's refused among good ones, and a kill meanwhile. The good ones went at once, and the hung and the deferred ones after the restart. Also a title with emoji, line breaks and a lone dot.
- **Accounts:** addresses with accents, capitals, spaces or a line break, joining over an expired invitation, and an ADMIN_EMAIL that belongs to a tester, an invited person or a demoted admin. Nobody gained a role, or a second account at one address.
- **Saved data:** a log that's cut short, altered by one bit or missing, a second server on the same folder, and DATA_THERE with no data. The server refused to start each time. Backups and `stet deploy` weren't tried.
- **On the page:** double clicks on Accept and Close, and a second person signing in on the same browser, after a sign-out and after a disabling. Typing that's overtaken by a claim, an acceptance, a release or a deletion, which could be got back each time. A report from two devices, and one whose reply is lost as it's sent back. Pages left open past the due date, three time zones, the desk's sorting and search, a Hebrew name, and an editor's screens at 320 pixels.
- **At size, in Chromium:** 1,000 open recipes of 24 places each, 1,500 waiting reports, a recipe with 61 rounds, and one payment of 1,000 fees. The totals were right. The board took 8 s to draw, the reports 2 s, and the desk, the payments, My tests and the recipe under 1 s each.
