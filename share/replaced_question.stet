// The refusal of an answer whose question has been replaced. The page reads the new one from it,
// since that's the one that the tester has then been shown.

const reason =
  "Your answer wasn't sent, since the editor has replaced the question. The new one is: "

pub fn refusal(question: Str) -> Text { "{reason}{question}" }

pub fn named_in(message: Str) -> Str? { message.strip_prefix(reason) }
