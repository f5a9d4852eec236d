// Small pieces of English.

// As in "45 sec", "2 min 5 sec" or "3 hr 10 min". From an hour up, it rounds to the minute.
pub fn duration(seconds: Int) -> Text {
  if seconds < 60 { return "{seconds} sec" }
  if seconds < 3600 { return in_sixties(seconds, "min", "sec") }
  in_sixties((seconds + 30) / 60, "hr", "min")
}

fn in_sixties(count: Int, large: Str, small: Str) -> Text {
  whole = "{count / 60} {large}"
  if count % 60 == 0 { whole } else { "{whole} {count % 60} {small}" }
}

// As in "1 lane" or "1,200 vehicles".
pub fn counted(count: Int, noun: Str) -> Text {
  "{count.with_commas()} {noun}{if count == 1 { "" } else { "s" }}"
}

// As in "cash, card or tag".
pub fn listed(words: [Text], conjunction: Str) -> Text {
  if words.size < 2 { return words.join("") }
  last = words.size - 1
  "{words[..last].join(", ")} {conjunction} {words[last]}"
}

expect [0, 59, 60, 125].map(duration) == ["0 sec", "59 sec", "1 min", "2 min 5 sec"]
expect [3599, 3600, 5430, 7190].map(duration) == ["59 min 59 sec", "1 hr", "1 hr 31 min", "2 hr"]
expect counted(1, "lane") == "1 lane" and counted(1200, "vehicle") == "1,200 vehicles"

expect listed(["cash"], "or") == "cash"
  and listed(["cash", "card", "tag"], "or") == "cash, card or tag"
