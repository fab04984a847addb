# Notes

## Open questions
None.

## Rules that always hold
### Rounds
- A recipe has rounds, numbered from 1. The title and the book are the recipe's, and every other field, place, claim, report and fee belongs to a round.
- A tester's ingredients, method and stated time never change while they hold the place. An edit that would change them is refused whole.
- Only the latest round is on the board, takes claims or moves, or is edited, closed or reopened. A call that names an earlier round never acts on a later one.
- Only an editor starts a round, and only when the latest has a claim. It opens at once, with every place free.
- Starting a round costs nobody a place, a report, a fee or time.
- A recipe is Passed only if its latest round's own accepted reports cover every kitchen that the round requires, all say "Worked as written", and the round has no failure (below).

### Places
- A claim is refused whenever the places left would be too few for the missing stove types and the missing beginner. The beginner may be one of those cooks, and only needs a place of their own once no stove type is missing.
- Otherwise any tester who has described their kitchen may take a place in a round that's open and not past its due date.
- Every round's remaining places can always meet its own requirements, even when testers claim or move together, someone gives a place back, or an editor changes the recipe or starts a round. So a full round has every kitchen that it asked for.
- Editors don't claim. Nobody has two places in one round, and nobody takes a place for someone else.
- A claim keeps the stove, the experience and the fee that it was made with. Later edits to a profile or a recipe don't alter it.
- No edit makes a tester overdue before the date that they claimed under has passed. A claim that was saved without its date, by an earlier build, follows its round's.
- Only its tester or an editor can free a place, and not while its report is waiting to be read or once that's accepted.
- Editing, closing or reopening a recipe never costs a tester their place, and one that has a claim in any round can't be deleted. A posted recipe never becomes a draft again.
- The words and the drawn places name exactly what's missing, and agree with who is let in. They invite nobody to a round that's a draft, closed, past due or no longer the latest.

### Moving a place
- A tester may move their place from an earlier round to the latest, if that's open and not past due. Only they can, and never once they've sent its report, even one that was sent back.
- A move takes a place as a claim does, so the rules for places hold for it. It's refused if the latest round is full or its last places are waiting for other kitchens, if the tester already has a place there, or if they're now an editor.
- The new place has the kitchen of the old one, whatever the profile now says, and that's the kitchen that has to fit.
- A move never lowers a fee or brings a date forward. The new place has the higher of the tester's fee and the latest round's, and the later of their date and its date, which counts as the date that they claimed under.
- A move frees the old place and takes the new one together, even when people act at once. One that's refused changes nothing, and says why. The button is only offered where the move would be taken.

### Reports and fees
- Only the tester who holds a place writes its report. It can't be changed once it's sent, unless an editor sends it back with a question. An accepted report never changes.
- A report that was sent back only returns with an answer, which has a box of its own, is required, and has up to 4,000 characters. The tester may correct the report as they answer.
- Every answered question stays with its answer, oldest first, until the place is freed. No later question or answer changes or removes it.
- An answer is only ever shown with the question that it was written for. If that has been replaced, the answer is refused with the new question, and the tester keeps their typing and can send again.
- A report is only deleted when its place is freed.
- Freeing a place never hides a failure. If its report said anything but "Worked as written", its round remembers that outcome and the place's kitchen, and is Needs work wherever it would have been Passed. It only forgets them when its ingredients, method or stated time are edited, or its recipe is deleted. A new round starts clean.
- No editor can take away a tester's place or report within seven days (168 hours) of the latest question to them about it. A question that was saved without its time, by an earlier build, gives no such days.
- Only an editor accepts a report, sends it back or records its fee, and never their own.
- A fee is recorded once, for an accepted report, at the amount that was claimed, and only if the editor confirmed that fee. That holds when editors act together.

### Who sees and does what
- A **visitor** can only join or sign in.
- A **tester** sets their own kitchen, and nobody else can. They see the posted recipes, and the kinds of kitchen that hold their places, but not whose those are. They see a round's method just while they hold a place in that round, and only their own reports, questions, answers and fees. They see no results, and no failures, even their own.
- An **editor** writes, posts, closes and deletes recipes, and nobody else can. They see drafts, and every claim, report, failure and fee. They can invite testers and disable them.
- An **admin** is an editor who also gives out roles.

## Other rules
- A kitchen has one stove, so a place covers one stove type.
- A tester may hold places on any number of recipes, and in any number of one recipe's rounds.
- Profiles are taken on trust, and anyone who joins can read a method by claiming its recipe.
- No money moves through the app. Fees are in US dollars, and an editor records each one after paying it some other way.
- A round can be started when the latest is closed or past due, with anything or nothing changed. It has a new recipe's checks, and nobody is mailed. A new title or book is then every round's.
- An earlier round's reports are sent, reviewed and paid as usual, and each one's time is compared with its own round's. A place that's freed there isn't offered again.
- The button that moves a place is beside both notices of a newer round, which are on the tester's own round and on the latest. The confirmation gives the new fee and date, and says that the old method will be lost, and to stay if it's already been cooked.
- Where a move is offered, it's the bolder button, and the notice offers the choice of staying or moving. "Claim a place" then asks first, giving the second place's fee and date, and saying that the first is still to cook and can't then move. Any other claim is one press.
- A moved place is an ordinary one, claimed at the time of the move. Nobody is mailed, and it can't move back, but it can move on to a still newer round. A tester who is overdue may move, and one who has several earlier places chooses which.
- A tester's recipe page shows one round at a time. That's the one that the link names, if they have a place there. Otherwise it's the newest in which they have one, leaving out any before the link's, or else the latest. So a new round never takes over a page that shows their place, even after a move.
- Once a recipe has several rounds, each card, fee and mail that names it names the round too, even a mail that was queued before that.
- Deleting a recipe deletes all its rounds.
- The desk's status, places, accepted count and date are the latest round's, and its fees and overdue reports count every round. A round that has stopped taking testers, has its kitchens and has all its reports accepted is Passed or Needs work.
- The results count accepted reports, by the kitchen that each was claimed with, so a beginner's counts under their stove too. A stove type is listed if any round required it or has an accepted report from it. A kitchen with no accepted report reads "Not tried" in a round that required it, and has a dash in any other. The kitchens' columns have equal widths.
- A waiting report reads "To read" to an editor who may review it, and "With the editor" to its own tester, even one who is now an editor.
- The stove types are gas, induction, electric coil, ceramic and wood. A tester is a beginner, confident or an expert, and only the first counts as a beginner.
- A round has 1 to 24 places and a fee of $1 to $10,000. A new recipe can be saved as a draft, with every field but the note filled in.
- A due date lasts until that day has ended in every time zone, which is noon UTC on the next. After that the recipe leaves the board and takes no claims.
- A tester's date is the later of the date that they claimed under and their round's date now. Claiming afresh takes the round's date at that moment. It's the one that they're told, and editors see it on the tester's card when it isn't the round's. Once it has passed, their report is marked overdue until it comes, and is still taken.
- An editor can't choose a due date that has passed, or post or reopen a recipe that has one. Its page says that it needs a later date, in place of the button.
- Closing a recipe only stops new claims.
- An editor's preview of the places shows them as they'd be on an open recipe.
- Only a tester who has described their kitchen has the board's filters. Anyone else gets every open recipe, even from a filtered link.
- An editor who has sent a report back may still accept it as it stands, or ask another question in place of one that's unanswered, which then goes. Freeing its place deletes it, with its questions and answers.
- An answer is written for the question that was showing when the tester began typing in its empty box, even after a reload, until a refusal gives them another. Asking again in the very same words doesn't replace a question, though it starts the seven days afresh.
- A report that an earlier build took as the answer to a question is still shown with that question. If another is asked, the report's words at that moment are kept as the first one's answer.
- A failure goes by what the report said when its place was freed. It has no name or words, is owed nothing, and isn't in the results. Editors see a round's failures above its testers, oldest first, and whoever frees such a place is first told that it's remembered.
- During the seven days after a question the place isn't marked overdue, and its tester may still give it back. Afterward they can answer until they're released. The days keep running while the tester is disabled. A place with no report can be released at once.
- The tester's recipe page and the editor's card say when those days end, in the reader's time zone. The question's mail and a refused release say it in UTC.
- Someone who gave a place back or was released may claim again. A disabled tester keeps their places until an editor releases them, and is still owed their fees.
- A tester who becomes an editor keeps their claims, and another editor deals with them. They see their own reports and fees, with a note saying so in place of the buttons to accept, question or pay them.
- An editor records any one owed fee or a tester's total, and can't undo it. A total is just the fees that the confirmation named, even if more have been accepted since. If any of them has already been recorded, the editor is told, and none is recorded. The tester's mail gives the amount that was recorded.
- A tester is mailed when an editor asks a question, releases their place or records a payment, but not when a recipe is edited, or while they're disabled.
- Each time that a mail is about to go, a release's is dropped if the tester holds a place in that round, and a question's if that question no longer waits for their answer, as when another has replaced it. A payment's isn't dropped, and nor is a mail that was queued, by an earlier build, without its recipe.
- A claim, a move, an acceptance or a payment is refused if what the person decided on has changed meanwhile, and they can then try again. For a move, that's which round is the latest, its ingredients and stated time, and the fee and date that the tester would get. A new round doesn't count as a change to an earlier round's report or fee, unless it changes the title.
