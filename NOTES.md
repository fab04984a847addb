# Notes

## Open questions
None.

## Rules that always hold
README.md's Limits has the exceptions for data that an early build saved.

### Rounds
- A recipe has rounds, numbered from 1. The title and the book are the recipe's, so a new one is every round's. Every other field, place, claim, report and fee belongs to a round.
- A tester's ingredients, method and stated time never change while they have the place. An edit that would change them is refused whole.
- Only the latest round is on the board, takes claims or moves, or is edited, closed or reopened. A call that names an earlier round never acts on a later one.
- A round can be started just when the latest has a claim, even if that's closed or past due, and with anything or nothing changed. It has a new recipe's checks, and opens at once with every place free. Starting it costs nobody a place, a report, a fee or time.
- Editing, closing or reopening a recipe never costs a tester their place, and closing only stops new claims. A posted recipe never becomes a draft again. A recipe is deleted with all its rounds, and only if none has a claim.
- A recipe is Passed only if its latest round's own accepted reports cover every kitchen that the round requires, all say "Worked as written", and the round has no failure.

### Places
- A claim is refused whenever the places left would be too few for the missing stove types and the missing beginner. A place covers one stove type. The beginner may be one of those cooks, and only needs a place of their own once no stove type is missing.
- Otherwise any tester who has described their kitchen may take a place in a round that's open and not past due. They may have places on any number of recipes and rounds, and may claim again after giving a place back or being released.
- Every round's remaining places can always meet its own requirements, even when testers claim or move together, someone gives a place back, or an editor changes the recipe or starts a round. So a full round has every kitchen that it asked for.
- Editors don't claim. Nobody has two places in one round, and nobody takes a place for someone else.
- A claim keeps the stove, the experience and the fee that it was made with, whatever becomes of the profile or the recipe.
- Only its tester or an editor can free a place, and not while its report is waiting to be read or once that's accepted. Freeing it deletes its report, questions and answers, and nothing else deletes a report.
- The words and the drawn places name exactly what's missing, and agree with who is let in. They invite nobody to a round that's a draft, closed, past due or no longer the latest.

### Dates
- A due date lasts until that day has ended in every time zone, which is noon UTC on the next. Its round then leaves the board.
- A tester's date is the later of the one that they claimed under and their round's date now, so no edit makes them overdue before the first has passed. It's the date that they're told, and editors see it on their card when it isn't the round's. Once it has passed, their report is marked overdue until it comes, and is still taken.

### Moves
- A tester may move any one of their places from an earlier round to the latest, even if they're overdue, but never once they've sent its report, even one that was sent back. Nobody else can move it, and it never moves back.
- A move takes a place as a claim does, at the time of the move, so the rules for places hold for it. The kitchen that has to fit, and that the new place has, is the old place's, whatever the profile now says.
- A move never lowers a fee or brings a date forward. The new place has the higher of the tester's fee and the latest round's, and the later of their date and its date, which counts as the date that they claimed under.
- A move frees the old place and takes the new one together, even when people act at once. One that's refused changes nothing, and says why.
- A move is only offered where it would be taken. The notice of a newer round, on the tester's own round and on the latest, then offers the choice of staying or moving. Its confirmation gives the new fee and date, and says that the old method will be lost, and to stay if it's already been cooked.
- No one press takes away a move that's offered. Its button is bolder than "Claim a place", which then asks first, giving the second place's fee and date, and saying that the first is still to cook and can't then move.

### Reports and questions
- Only the tester who has a place writes its report. It can't be changed once it's sent, unless an editor sends it back with a question. An accepted report never changes.
- A report that was sent back only returns with an answer, which has a box of its own and from 1 to 4,000 characters. The tester may correct the report as they answer. Until then, an editor may accept it as it stands, or ask another question in place of that one.
- Every answered question stays with its answer, oldest first, until the place is freed. Where an earlier build took the report itself as the answer, it's shown with that question, and its words are kept as that answer when another is asked.
- An answer is only ever shown with the question that it was written for. That's the one that was showing when the tester began typing in its empty box, even after a reload, until a refusal gives them another. If it has been replaced by different words, the answer is refused with the new question, and the tester keeps their typing and can send again.
- A tester has seven days (168 hours) from the latest question, even one that repeats the last. In those days no editor can take away their place or report, and they aren't marked overdue, though they may give the place back. Afterward they can answer until they're released. Their recipe page and the editor's card say when the days end in the reader's time zone, and the question's mail and a refused release say it in UTC.

### Failures
- Freeing a place never hides a failure. If its report then said anything but "Worked as written", its round remembers that outcome and the place's kitchen, with no name or words. Whoever frees such a place is first told so.
- A round that has a failure is Needs work wherever it would have been Passed. It only forgets its failures when its ingredients, method or stated time are edited, or its recipe is deleted. A new round starts clean.
- Editors see a round's failures above its testers, oldest first, and testers see none, even their own. A failure is owed nothing, and isn't in the results.

### Fees
- A fee is recorded once and for good, for an accepted report, at the amount that was claimed, and only if the editor confirmed that fee. That holds when editors act together.

### Who sees and does what
- A **visitor** can only join or sign in.
- A **tester** sets their own kitchen, and nobody else can. They see the posted recipes, and the kinds of kitchen that have their places, but not whose those are. They see a round's method just while they have a place in that round, and only their own reports, questions, answers and fees. They see no results.
- An **editor** writes, posts, closes and deletes recipes and starts rounds, and nobody else can. Only an editor accepts a report, sends it back or records its fee, and never their own. They see drafts, and every claim, report and fee. They can invite testers and disable them.
- An **admin** is an editor who also gives out roles.

## Other rules
### Recipes and kitchens
- The stove types are gas, induction, electric coil, ceramic and wood. A tester is a beginner, confident or an expert, and only the first counts as a beginner.
- A round has 1 to 24 places and a fee of $1 to $10,000. A new recipe can be saved as a draft, with every field but the note filled in.
- An editor can't choose a due date that has passed, or post or reopen a recipe that has one. Its page says that it needs a later date, in place of the button.
- A claim, a move, an acceptance or a payment is refused if what the person decided on has changed meanwhile, and they can then try again. For a move, that's which round is the latest, its ingredients and stated time, and the fee and date that the tester would get. A new round doesn't count as a change to an earlier round's report or fee, unless it changes the title.

### Screens
- A tester's recipe page shows one round at a time. That's the one that the link names, if they have a place there. Otherwise it's the newest in which they have one, leaving out any before the link's, or else the latest. So a new round never takes over a page that shows their place.
- Once a recipe has several rounds, each card, fee and mail that names it names the round too.
- A report's time is compared with its own round's stated time.
- A waiting report reads "To read" to an editor who may review it, and "With the editor" to its own tester, even one who is now an editor.
- Only a tester who has described their kitchen has the board's filters. Anyone else gets every open recipe, even from a filtered link.
- An editor's preview of the places shows them as they'd be on an open recipe.
- The desk's status, places, accepted count and date are the latest round's, and its fees and overdue reports count every round. A round that has stopped taking testers, has its kitchens and has all its reports accepted is Passed or Needs work.
- The results count accepted reports, by the kitchen that each was claimed with, so a beginner's counts under their stove too. A stove type is listed if any round required it or has an accepted report from it. A kitchen with no accepted report reads "Not tried" in a round that required it, and has a dash in any other.

### People and payments
- A disabled tester keeps their places until an editor releases them, and is still owed their fees.
- A tester who becomes an editor keeps their claims, and another editor deals with them. They see their own reports and fees, with a note saying so in place of the buttons to accept, question or pay them.
- Fees are in US dollars, and no money moves through the app. An editor records any one owed fee or a tester's total. A total is just the fees that the confirmation named, even if more have been accepted since. If any of them has already been recorded, the editor is told, and none is recorded.

### Mail
- A tester is mailed when an editor asks a question, releases their place or records a payment, whose mail gives the amount that was recorded. No edit, new round or move mails anyone, and nobody is mailed while they're disabled.
- Each time that a mail is about to go, a release's is dropped if the tester has a place in that round, and a question's if that question no longer waits for their answer, as when another has replaced it. A payment's isn't dropped, and nor is a mail that an early build queued without its recipe.
- A mail keeps the title that it was queued with, unless its recipe has several rounds when it goes. It then has the newest title, and its round.
