# Notes

## Open questions
- **Do the seven days to answer run while a tester is disabled?** They do. So an editor could ask a question, disable the tester, who then can't sign in or get the mail, and release the place a week later. The days could start again when the tester is enabled.

## Rules that always hold
### Places
- A claim is refused whenever the places left would be too few for the missing stove types and the missing beginner. The beginner may be one of those cooks, and only needs a place of their own once no stove type is missing.
- Otherwise any tester who has described their kitchen may take a place on a recipe that's open and not past its due date.
- A recipe's remaining places can always meet its requirements, even when testers claim together, someone gives a place back, or an editor changes the recipe. So a full recipe has every kitchen that it asked for.
- Editors don't claim. Nobody has two places on one recipe, and nobody takes a place for someone else.
- A claim keeps the stove, the experience and the fee that it was made with. Later edits to a profile or a recipe don't alter it.
- No edit makes a tester overdue before the date that they claimed under has passed. A claim that was saved without its date, by an earlier build, follows the recipe's.
- Only its tester or an editor can free a place, and not while its report is waiting to be read or once that's accepted.
- Editing, closing or reopening a recipe never costs a tester their place, and one that has claims can't be deleted. A posted recipe never becomes a draft again.
- The words and the drawn places name exactly what's missing, and agree with who is let in. They invite nobody to a recipe that's a draft, closed or past due.

### Reports and fees
- Only the tester who holds a place writes its report. It can't be changed once it's sent, unless an editor sends it back with a question. An accepted report never changes.
- A report is only deleted when its place is freed.
- No editor can take away a tester's place or report within seven days (168 hours) of the latest question to them about it. A question that was saved without its time, by an earlier build, gives no such days.
- Only an editor accepts a report, sends it back or records its fee, and never their own.
- A fee is recorded once, for an accepted report, at the amount that was claimed, and only if the editor confirmed that fee. That holds when editors act together.

### Who sees and does what
- A **visitor** can only join or sign in.
- A **tester** sets their own kitchen, and nobody else can. They see the posted recipes, and the kinds of kitchen that hold their places, but not whose those are. They see a recipe's method just while they hold a place on it, and only their own reports, questions and fees.
- An **editor** writes, posts, closes and deletes recipes, and nobody else can. They see drafts, and every claim, report and fee. They can invite testers and disable them.
- An **admin** is an editor who also gives out roles.

## Other rules
- A kitchen has one stove, so a place covers one stove type.
- A tester may hold places on any number of recipes.
- Profiles are taken on trust, and anyone who joins can read a method by claiming its recipe.
- No money moves through the app. Fees are in US dollars, and an editor records each one after paying it some other way.
- An edit to a recipe's text or cooking time applies to those who have already claimed it. A rewritten recipe still counts as tested, and each report's time is compared with the newest stated time.
- The stove types are gas, induction, electric coil, ceramic and wood. A tester is a beginner, confident or an expert, and only the first counts as a beginner.
- A recipe has 1 to 24 places and a fee of $1 to $10,000. It can be saved as a draft, with every field but the note filled in.
- A due date lasts until that day has ended in every time zone, which is noon UTC on the next. After that the recipe leaves the board and takes no claims.
- A tester's date is the later of the recipe's date when they claimed and its date now, and claiming afresh takes the date of that moment. It's the one that they're told, and editors see it on the tester's card when it isn't the recipe's. Once it has passed, their report is marked overdue until it comes, and is still taken.
- An editor can't choose a due date that has passed, or post or reopen a recipe that has one.
- Closing a recipe only stops new claims.
- An editor's preview of the places shows them as they'd be on an open recipe.
- Only a tester who has described their kitchen has the board's filters. Anyone else gets every open recipe, even from a filtered link.
- An editor who has sent a report back may still accept it as it stands, or ask another question in place of the first. Freeing its place deletes it.
- During the seven days after a question the place isn't marked overdue, and its tester may still give it back. Afterward they can answer until they're released. A place with no report can be released at once.
- The tester's recipe page and the editor's card say when those days end, in the reader's time zone. The question's mail and a refused release say it in UTC.
- Someone who gave a place back or was released may claim again. A disabled tester keeps their places until an editor releases them, and is still owed their fees.
- A tester who becomes an editor keeps their claims, and another editor deals with them. They see their own reports and fees, with a note saying so in place of the buttons to accept, question or pay them.
- An editor records any one owed fee or a tester's total, and can't undo it. A total is just the fees that the confirmation named, even if more have been accepted since. If any of them has already been recorded, the editor is told, and none is recorded. The tester's mail gives the amount that was recorded.
- A tester is mailed when an editor asks a question, releases their place or records a payment, but not when a recipe is edited, or while they're disabled.
- Each time that a mail is about to go, a release's is dropped if the tester holds a place on that recipe, and a question's if that question no longer waits for their answer, as when another has replaced it. A payment's isn't dropped, and nor is a mail that was queued, by an earlier build, without its recipe.
- A claim, an acceptance or a payment is refused if what the person decided on has changed meanwhile, and they can then try again.
