// Phrases that several screens use.

// Gives "Ann", "Ann and Bo" or "Ann, Bo and Cy".
pub fn listed(names: [Text]) -> Text {
  last = names.last() else return ""
  if names.size == 1 { last } else { "{names[..names.size - 1].join(", ")} and {last}" }
}

// What `listed` puts before one of its names, for a list that has markup in it.
pub fn separator(index: Int, count: Int) -> Str {
  if index == 0 { "" } else if index == count - 1 { " and " } else { ", " }
}

expect listed([]) == "" and listed(["Ann"]) == "Ann"
expect listed(["Ann", "Bo", "Cy"]) == "Ann, Bo and Cy"
