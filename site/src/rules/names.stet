// Reads and checks the names that the host types.
import unicode

// Names can be separated by commas or by line breaks, so that a sign-up list can be pasted.
pub fn split(typed: Str) -> List<Text> {
  typed.replace(",", "\n")
    .lines()
    .map(name => "{unicode.trim(name)}")
    .filter(name => not name.is_empty())
}

// Says what's wrong with adding these names to the ones that are taken, if anything is.
pub fn problem(names: [Text], taken: [Text]) -> Text? {
  if names.all(name => name.is_empty()) { return "Enter a name." }
  var seen = Set.of(taken.map(name => unicode.name_key(name)))
  for name in names {
    if seen.has(unicode.name_key(name)) { return "“{name}” is already in use." }
    seen.add(unicode.name_key(name))
  }

  none
}

expect split(" Ann, Bo Li\r\n\nCy,") == ["Ann", "Bo Li", "Cy"]
expect problem([], []) == "Enter a name."
expect problem(["Bo", "ann"], ["Ann"]) == "“ann” is already in use."
expect problem(["Bo", "BO"], []) == "“BO” is already in use."
expect problem(["Bo"], ["Ann"]) is none
