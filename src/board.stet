// The recipes as any member reads them.
import time
import server/backend { Now, User }
import ../share/kitchen { Kitchen }
import ./access { TakenPlace, Standing }
import ./claims { Card, card }
import ./moves { Move }
import ./naming { name_of_round }
import ./recipes { Listing }
import ./report { Failure }
import ./roles
import ./round { Round, RoundKey, Usd, has_passed }
import ./state { State, place_in }

// `cooks` has the kinds of kitchen that have places, and not whose they are. `fee` is what this
// user would be paid, which stays as it was once they've claimed. `due` is when they would report
// by.
pub data Posting {
  listing: Listing,
  is_open: Bool,
  is_past_due: Bool,
  cooks: List<Kitchen>,
  standing: Standing,
  fee: Usd,
  due: time.Date,
}

// `own` is this user's place in the round, if they have one.
pub data RoundPage { posting: Posting, method: Text?, own: Card?, failures: List<Failure> }

// An editor gets every round, newest first. A tester gets one, so that they don't cook the wrong
// text, and a move for each of their places that can move.
pub type Content =
  | for_editor(rounds: List<RoundPage>)
  | for_tester(shown: RoundPage, moves: List<Move>)

// `latest` has the recipe's title and book, whichever round is being read.
pub data RecipePage { latest: Posting, content: Content }

fn posting(db: State, user: User, key: RoundKey, saved: Round, now: Moment) -> Posting {
  // The page draws and explains the places from these two.
  claim result.listing.brief == saved.brief and is_permutation(result.cooks, saved.cooks())

  // The page offers a place by the first of these, and invites cooks by the second.
  claim (result.standing is :needed | :welcome) == access.may_claim(db, user, saved, now)
  claim result.is_open == (saved.status == :open and not has_passed(saved.brief.due, now))

  // The page says when to report by this.
  claim result.due == max(saved.brief.due, saved.claims.get(user.id)?.due else saved.brief.due)

  Posting {
    listing: Listing(key, saved),
    is_open: saved.is_open(now),
    is_past_due: has_passed(saved.brief.due, now),
    cooks: saved.sorted_cooks(),
    standing: access.standing(db, user, saved, now),
    fee: saved.claims.get(user.id)?.fee else saved.brief.fee,
    due: if saved.claims.get(user.id) is some(claimed) {
      claimed.report_by(saved.brief.due)
    } else {
      saved.brief.due
    },
  }
}

export query postings(user: User, db: State, now: Now) -> List<Posting> {
  access.open_rounds(db, now).map(((key, saved)) => posting(db, user, key, saved, now))
}

export query recipe_page(user: User, db: State, now: Now, id: Text, asked: Int?) -> RecipePage {
  claim if succeeds {
    (result.content is :for_editor(_)) == roles.is_editor(user.role)
  }

  claim if succeeds and result.content is :for_editor(pages) {
    every page in pages {
      has_right_method(db, user, id, page) and has_right_failures(db, user, id, page)
    }
  }

  claim if succeeds and result.content is :for_tester(shown, _) {
    has_right_method(db, user, id, shown) and has_right_failures(db, user, id, shown)
  }

  // A tester is shown a round that has their place, if the one that they asked for or a later one
  // does. So no new round takes over the page that they're cooking from.
  claim if succeeds and result.content is :for_tester(shown, _) {
    every number: Int {
      if number >= (asked else 1) and access.has_place(db.rounds, user, (id, number)) {
        shown.own is not none and (asked != number or shown.posting.listing.round == number)
      }
    }
  }

  // The page has a button for each of these.
  claim if succeeds and result.content is :for_tester(_, offered) {
    every move in offered { moves.is_allowed(db, user, now, move) }
  }

  claim every number: Int {
    if db.rounds.row((id, number))?.status is some(:open | :closed) { succeeds }
  }

  rounds = access.visible_rounds(db.rounds, user, id)
  content: Content = if access.compares_rounds(user) {
    :for_editor(rounds.map(round => round_page(db, user, now, round)))
  } else {
    at = testers_round(rounds, user, asked) else 0
    :for_tester(round_page(db, user, now, rounds[at]), moves.offers(db, user, now, rounds))
  }

  (key, latest) = rounds[0]
  RecipePage { latest: posting(db, user, key, latest, now), content }
}

// A tester stays on their own round when a newer one starts. Their address may still name one that
// they've left, as it does after a move.
fn testers_round(rounds: [(RoundKey, Round)], user: User, asked: Int?) -> Int? {
  claim every it in rounds {
    if it.0.1 >= (asked else 1) and it.1.claims.has(user.id) {
      result is some(at)
        and rounds[at].1.claims.has(user.id)
        and (asked != it.0.1 or rounds[at].0.1 == asked)
    }
  }

  named = rounds.find_where(((key, saved)) => saved.claims.has(user.id) and key.1 == asked)
  if named is not none { return named }
  rounds.find_where(((key, saved)) => saved.claims.has(user.id) and key.1 > (asked else 0))
}

spec fn has_right_method(db: State, user: User, id: Text, page: RoundPage) -> Bool {
  access.is_right_method(db, user, (id, page.posting.listing.round), page.method)
}

spec fn has_right_failures(db: State, user: User, id: Text, page: RoundPage) -> Bool {
  if roles.is_editor(user.role) and db.failures.row((id, page.posting.listing.round)) is some(all) {
    page.failures == all
  } else {
    page.failures.is_empty()
  }
}

fn round_page(db: State, user: User, now: Moment, round: (RoundKey, Round)) -> RoundPage {
  proved require identical(db.rounds.row(round.0), some(round.1))
  claim has_right_method(db, user, round.0.0, result)
  claim has_right_failures(db, user, round.0.0, result)
  claim result.posting.listing.round == round.0.1
  claim (result.own is not none) == round.1.claims.has(user.id)

  (key, saved) = round
  RoundPage {
    posting: posting(db, user, key, saved, now),
    method: access.method(db, user, key),
    own: if saved.claims.get(user.id) is some(claimed) {
      place = TakenPlace(place_in(key, user.id), claimed, name_of_round(db.rounds, key), saved)
      card(db, user, now, place)
    } else {
      none
    },
    failures: access.failures(db, user, key),
  }
}
