# Notes
There are no open questions about the spec.

## Rules that must always hold
1. My house number is never changed to make a match. Every match and candidate has it as I wrote it,
   and has the whole of a double one.
2. I'm never matched to, or offered, a street that doesn't have my number in its range and on its
   side, even through an alias. If my number is a double one, that goes for both of its numbers.
3. Every address that I submit gets exactly one result on its connection. While I keep reading,
   within README.md's limit, that holds however late I answer.
4. The server never guesses: if two streets are close, it asks me.
5. My choice completes the address that I was asked about, with the candidate that I chose. If I
   don't answer, the address is marked ambiguous.
6. An open question doesn't hold up my other addresses, or anyone else's.
7. Every match and candidate keeps my whole unit, in any of README.md's forms, and a match that would
   drop a word like "4B" is never clear.
8. No part of my unit decides which street I get, and its label is never taken for my house number or
   my postcode.
9. My house number is never taken for a unit's label when a comma comes before it and my street
   follows it with no comma between. The exception is an earlier number that has a word after it, as
   in README.md's "2 Garden Flat, 13 Broadway".
10. If I copy a row's street, town, region and postcode, with commas between and a number in its
    range, I'm matched to that row or offered it. The exception is README.md's limit on a copied row
    with no postcode.
11. An alias only ever stands for the rows that it covers. However many a street has, I'm offered it
    once at most, in the register's spelling, and it never competes with itself.
12. If the town that I write after my street's comma is in the register, I never get a clear match in
    a town of another name, except through an alias.

## Other rules that a user would notice

### House numbers
- Addresses are read as English-speaking countries write them, with the house number before the
  street.
- A house number is up to 18 digits and perhaps a letter, or is a double number. 12B is in a range
  that has 12, and comes back with its letter and any leading zeros.
- "12/3" and "12½" are `unclear_house_number`. So is a number that ends in I, L or O, which may be a
  mistyped digit. "No.13", with no space, is `no_house_number`.
- A double number's hyphen is the keyboard's "-". Any other dash but the en dash, even one that looks
  the same, is `unclear_house_number`. Its two numbers needn't be in the same range.
- A second number before the street, as in "12 & 14 High St" or "12 - 14 High St", is read as part of
  the street's name, so the address is usually `no_such_street`.
- A lone letter after the number ("12 B High St") is tried as part of the number and as part of the
  street. N, S, E and W are never the number's, and nor is a letter that follows a unit or a double
  number. So the street begins at the "B" of "12-14 B, High St". "12-14 D Arcy Rd" still pays 25 for
  joining its letter to D'Arcy, or "12-14 B Ridge Rd" would be a clear match for Bridge Road.

### Units and buildings
- Anything without digits before the number's comma ("Rose Cottage, 12 …") comes back in `extra`,
  after any units, and isn't checked.
- "#12" is never a house number. It's a unit, unless it's part of a row's place. Any other word that
  begins with "#", such as "#LG", is a unit too, and so is "Apt #" before a comma or at the end. Apart
  from those, only README.md's forms are units, so "Apt - 4" isn't one.
- The word that a "#" touches may be a number. So "13#4 High St" is house 13, and "Floor 2#4" comes
  back as "Floor 2, #4", just as "Floor 2 #4" does. And "Flat 4# 13 High St" has the unit "# 13", and
  no house number.
- "Apt 4 W", "2nd Floor" and "4B" may end in a full stop. A unit has one longer ending at most, so
  "Unit 4 & 5 & 6" is just "Unit 4".
- In "Top Flat, 2nd Floor" or "Top Flat 2nd Floor", "2nd" is the floor's and not the flat's label.
- A unit crosses a comma only straight from its word to its label, and never from a "#" that touches a
  word. So "Garden Flat, No. 13, High St" and "Apt #, 13, High St" are house 13, and
  "13 High St Apt 4#, 62704" keeps its postcode.
- To tell whether a unit word is ahead of the street, the street begins at the first word after the
  first number, leaving out units and a letter that may be the number's. The register plays no part.
  So "2 B Floor, 13 High St" and "High St Apt, 4 Springfield" have no unit, while
  "2 Garden Flat, 13 High St" has "Flat 13", and "High St" for its town.
- A "4B" that isn't a unit costs no points, and isn't in the candidates' `extra`. It's asked about
  with any punctuation, as in "(4B)" or "62704-4B".

### Streets' names
- Spaces inside a name cost nothing, unless a piece is a direction or an abbreviation. So "Ever Green"
  is Evergreen, but "South Gate" isn't Southgate, and "John s" isn't John's. Nor is "and" the same as
  "&", or "21st" the same as "Twenty-First".
- A kind that's tried as the end of the name may be run together with it, so "Oak Grove" finds Oakgrove
  Road. "Street" isn't, so "Fore St" doesn't find Forest Road.
- Leaving out the kind only costs 10 if the row has one. So "Kings Way" finds Kingsway at no cost, and
  where a town has both Ridge Way and Ridgeway, "12 Ridge Way" is asked about.

### Typos
- Numbers, words of one or two letters, "Saint", "Street" and "Doctor" are never corrected as typos.
  So "Mt Hope" isn't taken for Mont Hope, or "All Saint" for All Saints, though "Mt Hop" may be Mount
  Hope.
- One misspelled word that has an abbreviation is corrected however the register writes it, so "Fith"
  may be 5th and "Siant" may be St. It needs four letters, in a name of up to twelve words. If no town
  follows, the last of a street's several words may be the town, and is only corrected to a kind.
- A kind is corrected only if it's written with four letters or more, so "Raod" is and "Rod" isn't.
  One that's a typo away from two kinds, as "Lace" is from Lane and Place, is tried as both.
- A name's letters are counted without its kind and direction, with "Saint" as "St", an ordinal as its
  digits, and other abbreviations in full. A name that's only a number doesn't count as short. For two
  typos it's the address's letters that count, so "Mapples" is offered Maple, but "Mdisn" isn't
  offered Madison.
- A letter that isn't from the Latin alphabet may count as more than one, in sizes and in typos.

### Towns, regions and postcodes
- A street ends at its first comma, unless it's copied from the register. A country's name, or a
  region that the register spells differently, counts as the wrong town, unless the aliases have it.
- A town that's only a kind or a direction may come before the first comma if the register has it and
  no town follows, as in "12 Main St West, TX". A misspelled kind or direction doesn't cross a comma
  either, unless a region of the register follows. No word joins a register's town that follows the
  street's comma, so "12 Main St New, York" isn't in New York.
- A region follows a town if a comma does, or if the rest of the words are any region of the register
  or the aliases. So with only Victor, NY, "Victor, IA" isn't Victoria, but "Victor IA" is. Words that
  are a row's place count first, so "Milton, Keynes" is Milton Keynes even if there's a Milton.
- Two of the register's towns are different if only a space tells them apart, even in one region. So
  if it has both, "New Castle" is the wrong town for a street in Newcastle. If it has one, the space
  is free.
- A town isn't spelled as its row is if one of its words has a space or a comma in it. So "N.Y." is
  NY, but "N. Y." isn't, and "Dublin 2, 4" isn't Dublin 24. Nor is a "#" just punctuation there, unless
  a row of that town has one. So "3 Oak Lane, Dublin #4" keeps its unit, and isn't in Dublin 4.
- A postcode is never corrected as a typo. One with an extra part (62704-1234) counts as right, and
  just the first part of one (AL1) counts as missing.
- Postcodes have no country's form. So if a street has no postcode in the register,
  "3 High St 62704" is asked about, as "3 County Road 15" has to be.

### Countries
- A country's words are run together, so "U. S. A." is USA. Punctuation parts it from the word before,
  as in "62704-USA", and a dash or a bracket that stands before it is dropped with it.
- A street, town or region keeps its country if it's abbreviated ("Mt Lebanon"), but not if it's
  misspelled. It may be any row's, and may be just the country's name, as Georgia is. All of it has to
  come after the last unit, so "Apt 4 S, Australia" doesn't end in the region South Australia.
- Where a country is dropped from the end of a row's postcode, as "NL" may be from "1012 NL", the
  postcode counts as missing.

### The two files
- Rows are one street only if their street, town, region and postcode are spelled the same.
- A row's `first` and `last` have to be on its side. Unknown columns, such as `state`, are ignored.
- The aliases may leave out their `region` column too, but need the other four, even with no rows.
  Their first bad line is the one that's reported.

### Connections
- Ids needn't be unique. Blank lines are ignored, and an unknown field makes a message bad.
- After a broken connection, a tool reconnects and sends the addresses that have no result.
- A question doesn't time out while its connection is busy, since the answer may be behind a batch.
  So a tool that never pauses gets no `timed_out` until it does.
- A tool that stalls for a minute partway through a line is disconnected, even with questions open.
- A tool that's past README.md's limit for reading loses its connection, and the results that its
  system hadn't taken. Until then, or until it closes, it counts toward a `full` server.
- A shutdown doesn't wait for a tool whose `goodbye` was sent more than 2 seconds before.
