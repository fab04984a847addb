// Small parts that the screens about recipes share.
import icons { Icon }
import locale
import ../../share/round_name { RoundName }
import ../../src/access { Standing }
import ../../src/board { Posting }
import ./formats { cooking_time }

// `latest` has to be its recipe's latest round, as every posting on the board is.
pub fn name_of_latest(latest: Posting) -> RoundName {
  RoundName.of_latest(latest.listing.brief.title, latest.listing.round)
}

// `posting` is the round whose time and date go under the title.
pub view RecipeHeading(book: Str, title: Str, posting: Posting) {
  <div class="stack recipe-heading">
    <p class="book">{book}</p>
    <h1>{title}</h1>
    <Facts posting={posting}/>
  </div>
}

pub view Facts(posting: Posting) {
  <p class="facts">
    <span><Icon name={icons.clock}/>{cooking_time(posting.listing.brief.minutes)}</span>
    <span><Icon name={icons.calendar}/>"Report by {locale.date(posting.due)}"</span>
  </p>
}

pub view StandingBadge(standing: Standing) {
  match standing {
    :needed => <span class="badge primary">"Needs your kitchen"</span>
    :welcome => <span class="badge success">"Open to you"</span>
    :held_for_others => <span class="badge warning">"Held for other kitchens"</span>
    :claimed => <span class="badge hue-1">"You have a place"</span>
    :full => <span class="badge">"Full"</span>
    :closed | :past_due | :no_kitchen | :editor => {}
  }
}
