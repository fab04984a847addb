# Notes

## Open questions
The brief leaves these open. Each says what the app does until the owner decides otherwise.
- **Does "anyone" include editors?** No. Editors accept the reports and record the fees, so only testers take places.
- **May a kitchen have two stoves?** No. A tester names the one that they test on, so a place covers one stove type.
- **Does the app move money?** No. Fees are in US dollars, and an editor records each one after paying it some other way.
- **Who checks that a profile is true?** Nobody. A tester could change theirs just to get a held place.

## Rules that always hold
### Places
- A claim is refused whenever the places left would be too few for the missing stove types and the missing beginner. The beginner may be one of those cooks, and only needs a place of their own once no stove type is missing.
- Otherwise any tester who has described their kitchen may take a place on a recipe that's open and not past its due date.
- A recipe's remaining places can always meet its requirements, even when testers claim together, someone gives a place back, or an editor changes the recipe. So a full recipe has every kitchen that it asked for.
- Nobody has two places on one recipe, and nobody takes a place for someone else.
- A claim keeps the stove, the experience and the fee that it was made with. Later edits to a profile or a recipe don't alter it.
- Only its tester or an editor can free a place, and not while its report is waiting to be read or once that's accepted.

### Reports and fees
- Only the tester who holds a place writes its report. An accepted report never changes.
- Only an editor accepts a report, sends it back or records its fee, and never their own.
- A fee is recorded once, for an accepted report, at the amount that was claimed.

### Who sees and does what
- A **visitor** can only join or sign in.
- A **tester** sets their own kitchen, and nobody else can. They see the posted recipes, and the kinds of kitchen that hold their places, but not whose those are. They see a recipe's method only while they hold a place on it, and only their own reports and fees.
- An **editor** writes, posts, closes and deletes recipes, and nobody else can. They see drafts, and every claim, report and fee. They can invite testers and disable them.
- An **admin** is an editor who also gives out roles.
