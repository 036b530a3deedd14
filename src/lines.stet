// The lines of a program or an input file.

// A line ends in LF, CR LF or a lone CR. `Str.lines` knows only the first two.
pub fn split(text: Str) -> List<Str> {
  var found = List<Str>()
  for stretch in text.lines() {
    for line in stretch.split('\r') { found.push(line) }
  }

  found
}
