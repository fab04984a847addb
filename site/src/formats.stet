// How amounts and times are written.
import locale
import ../../src/round { Usd }

pub fn dollars(amount: Usd) -> Text {
  locale.money(amount, "USD", decimals: if amount.units % 100 == 0 { 0 } else { 2 })
}

pub fn cooking_time(minutes: Int) -> Text {
  match (minutes / 60, minutes % 60) {
    (0, rest) => "{rest} min"
    (hours, 0) => "{hours} hr"
    (hours, rest) => "{hours} hr {rest} min"
  }
}

expect [45, 60, 135].map(cooking_time) == ["45 min", "1 hr", "2 hr 15 min"]
