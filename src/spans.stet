// Lengths of time, as a potter reads them.

// Writes a length to the nearest second, such as 3h5m or 45s. A schedule uses the same form.
pub fn text(length: Duration) -> Text {
  require length >= 0s

  total = (length + 500ms).seconds()
  var words = ""
  for (count, unit) in [(total / 3600, "h"), (total / 60 % 60, "m"), (total % 60, "s")] {
    if count > 0 { words.add("{count}{unit}") }
  }

  if words.is_empty() { "0s" } else { words }
}

expect text(0s) == "0s" and text(3h - 10ms) == "3h"
expect text(3h + 5m) == "3h5m"
expect text(50h + 7s) == "50h7s"
