// What a match calls each screen, in its report and in the name of its tables' file.

// A file's name, without folders or the last extension. A dot that begins it doesn't count.
pub fn of_file(path: Str) -> Text {
  file = path.cut_last('/').1 else path
  (stem, _) = file.cut_last('.')
  if stem.is_empty() { file } else { stem }
}

// Finds the first name that repeats an earlier one, and returns both positions in order.
pub fn find_repeat(names: [Text]) -> (Int, Int)? {
  for at, name in names {
    if names[..at].find(name) is some(earlier) { return (earlier, at) }
  }

  none
}
