// The countries that an address may end in, which play no part in matching.
import ./addresses
import ./names { Name }
import ./places { Places }
import ./units
import ./words

// Names are kept by their words run together, so that "U.S.A." finds "USA".
pub type Countries {
  pub readonly names: Set<Text> = Set(),
  spared: Set<Text> = Set(),  // streets, towns and regions, by each of their `keys`
}

pub fn Countries.new() -> Countries { Countries {} }

pub fn Countries.add(edit self, name: Str) { @names.add(words.of(name).join("")) }

// An address that ends in this name will keep any country that the name includes.
pub fn Countries.spare(edit self, name: Str) { @spared.extend(keys(words.of(name))) }

// With the second, "Mt Lebanon" finds "Mount Lebanon".
fn keys(all: [Text]) -> List<Text> { [all.join(""), Name.of(all).letters] }

// The address as if it ended before its country.
pub fn Countries.drop_from(self, text: Str, known: Places) -> Str {
  // All that's ever dropped is one of the countries, from the end.
  claim text.starts_with(result)
  claim result == text or @names.has(words.of(text[result.size..]).join(""))
  claim if text.size > 300 { result == text }

  if @names.is_empty() or text.size > addresses.max_address_size { return text }
  after_units = units.end_of_units(text, known)
  all = words.of(text[after_units..])
  for first in 0..all.size {
    country = all[first..]
    if keys(country).any(key => @spared.has(key)) { return text }
    if not @names.has(country.join("")) { continue }

    // A word like "4B" may be a flat, even where it isn't a unit.
    if country.any(word => units.is_flat_number(word)) { continue }
    if start_of(country, text, after_units) is some(start) { return text[..start] }
  }

  text
}

// Where the text's last words begin, along with any dash or bracket that stands before them. A "#"
// doesn't count as one, since it may end a unit.
fn start_of(last_words: [Text], text: Str, earliest: Int) -> Int? {
  claim if result is some(start) { words.of(text[start..]) == last_words }

  var start: Int? = none
  for at in reverse earliest..text.size {
    rest = text.slice(at, text.size) else continue
    if words.of(rest) == last_words {
      if start is none or rest[0].is_space() or rest[0] is ',' | ';' { start = at }
      if rest[0] == '#' { break }
    } else if start is not none {
      break
    }
  }

  start
}
