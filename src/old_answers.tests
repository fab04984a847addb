// Starts on the files in before_answers/, which a scene saved with the last build in which an
// answer had no box of its own. Both reports are on the soup.
// - Cy's is waiting for her answer to "Did you use salt?".
// - Di's was sent again after "Which pan?".
import test_tabs { BrowserTab, css }
import server/scenarios
import ./helpers/accounts { signed_in }
import ./helpers/shown { conversation }
import ./helpers/steps { answer_on }
import ./main { play_on_old_data }

with scenarios, test_tabs

const before_answers = embed "before_answers/"

fn soup_for(name: Str) -> BrowserTab {
  tab = signed_in(name).open_tab("/")
  tab.click("Soup")
  tab
}

const cys: List<Text> = ["It curdled at step 2.", "The editor asked: Did you use salt?"]
const dis: List<Text> = ["Too thin, in a wide pan.", "The editor asked: Which pan?"]

test "a saved question is answered in the new box, and one that was answered is accepted" {
  play_on_old_data(before_answers, () => {
    expect conversation(soup_for("admin")) == cys + dis + ["The report above was sent in answer."]
    hers = soup_for("cy")
    expect [hers.value("What happened?")] + conversation(hers) == cys
    answer_on(hers, "Yes, I did.")

    theirs = soup_for("admin")
    theirs.click(css(".review:last-child button", text: "Accept for $40"))
    expect theirs.texts(css(".stage")) == ["To read", "Accepted"]
    expect conversation(theirs) == cys + ["Answer: Yes, I did."] + dis
    expect conversation(soup_for("di")) == dis
  })
}

test "a report that was sent as an answer stays with its question when there's another" {
  play_on_old_data(before_answers, () => {
    theirs = signed_in("admin").open_tab("/reports")
    theirs.click("Ask a question")
    theirs.type("Your question", "How wide?")
    theirs.click("Send it back")

    hers = soup_for("di")
    hers.type("What happened?", "Too thin.")
    answer_on(hers, "A foot.")
    expect conversation(hers) == [
      "Too thin.", "The editor asked: Which pan?", "Answer: Too thin, in a wide pan.",
      "The editor asked: How wide?", "Answer: A foot.",
    ]
  })
}
