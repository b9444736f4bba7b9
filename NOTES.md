# Notes

## Open questions about the spec
- **Are two of the register's towns different if only a space tells them apart?** We take it that they
  are, even in one region, since a wrong match costs more than a missed one. So if the register has
  both, "New Castle" is the wrong town for a street in Newcastle. If it has one, the space is free.
- **Does "Kings Way" pay 10 for no kind against Kingsway, which has none either?** We take it that it
  doesn't, since the usual 10 is for leaving out a kind that the row has. So where a town has both
  Ridge Way and Ridgeway, "12 Ridge Way" is asked about.

## Rules that must always hold
1. My house number is never changed to make a match.
2. I'm never matched to, or offered, a street that doesn't have my number in its range and on its
   side. If my number is a double one, that goes for both of its numbers.
3. Every address that I submit gets exactly one result. While I keep reading, within README.md's
   limit, that holds however late I answer.
4. The server never guesses: if two streets are close, it asks me.
5. My choice completes the address that I was asked about, with the candidate that I chose.
6. If I don't answer, the address is marked ambiguous.
7. An open question doesn't hold up my other addresses, or anyone else's.
8. A unit's label is never taken for my house number or my postcode.
9. Every match and candidate keeps my whole unit, in any of README.md's forms.
10. My house number is never taken for a unit's label when a comma comes before it and my street
    follows it with no comma between. The limit is an earlier number that has a word after it: the
    text can't settle "2 Garden Flat, 13 Broadway", so it's read as house 2, with "Flat 13".
11. No part of my unit decides which street I get.
12. A match that would drop a word like "4B" is never clear.
13. If I copy a row's street, town, region and postcode, with commas between and a number in its
    range, I'm matched to that row or offered it. The last settled reading has the one known gap.
14. However many aliases a street has, I'm offered it once at most, in the register's spelling, and
    it never competes with itself.
15. A street, town or region alias only ever stands for the rows that it covers, and never gets me a
    street that lacks my number.
16. My double number comes back whole, as I wrote it, in every match and candidate.
17. Double numbers make no difference to an address whose house number isn't one.
18. If the town that I write after my street's comma is in the register, I never get a clear match in
    a town of another name, except through an alias.

## Other rules that a user would notice
- A house number is up to 18 digits and perhaps a letter, or is a double number. It comes back as it
  was written, with any leading zeros. "12/3" and "12½" are `unclear_house_number`. So is a number
  that ends in I, L or O, which may be a mistyped digit. "No.13", with no space, is `no_house_number`.
- A double number's hyphen is the keyboard's "-". Any other dash but the en dash, even one that looks
  the same, is `unclear_house_number`.
- A second number before the street, as in "12 & 14 High St" or "12 - 14 High St", is read as part of
  the street's name, so the address is usually `no_such_street`.
- A lone letter after the number ("12 B High St") is tried as part of the number and as part of the
  street. N, S, E and W are never the number's, and nor is a letter that follows a unit or a double
  number. So the street begins at the "B" of "12-14 B, High St".
- Anything without digits before the number's comma ("Rose Cottage, 12 …") comes back in `extra`,
  after any units, and isn't checked.
- "#12" is never a house number. It's a unit, unless it's part of a row's place. Any other word that
  begins with "#", such as "#LG", is a unit too, and so is "Apt #" before a comma or at the end.
  "Apt - 4" isn't one.
- "Apt 4 W", "2nd Floor" and "4B" may end in a full stop. A unit has one longer ending at most, so
  "Unit 4 & 5 & 6" is just "Unit 4".
- A "4B" that isn't a unit costs no points, and isn't in the candidates' `extra`. It's asked about
  with any punctuation, as in "(4B)" or "62704-4B".
- In "Top Flat, 2nd Floor" or "Top Flat 2nd Floor", "2nd" is the floor's and not the flat's label.
- A unit crosses a comma only straight from its word to its label. So "Garden Flat, No. 13, High St"
  and "Apt #, 13, High St" are house 13.
- A street ends at its first comma, unless it's copied from the register. A country's name, or a
  region that the register spells differently, counts as the wrong town, unless the aliases have it.
- A town that's only a kind or a direction may come before the first comma if the register has it and
  no town follows, as in "12 Main St West, TX". A misspelled kind or direction doesn't cross a comma
  either, unless a region of the register follows. No word joins a register's town that follows the
  street's comma, so "12 Main St New, York" isn't in New York.
- A region follows a town if a comma does, or if the rest of the words are any region of the register
  or the aliases. So with only Victor, NY, "Victor, IA" isn't Victoria, but "Victor IA" is. Words that
  are a row's place count first, so "Milton, Keynes" is Milton Keynes even if there's a Milton.
- A town isn't spelled as its row is if one of its words has a space or a comma in it. So "N.Y." is
  NY, but "N. Y." isn't, and "Dublin 2, 4" isn't Dublin 24.
- A postcode is never corrected as a typo. One with an extra part (62704-1234) counts as right, and
  just the first part of one (AL1) counts as missing.
- Numbers, words of one or two letters, "Saint", "Street" and "Doctor" are never corrected as typos.
  So "Mt Hope" isn't taken for Mont Hope, or "All Saint" for All Saints, though "Mt Hop" may be Mount
  Hope.
- One misspelled word that has an abbreviation is corrected however the register writes it, so "Fith"
  may be 5th and "Siant" may be St. It needs four letters, in a name of up to twelve words. If no town
  follows, the last of a street's several words may be the town, and is only corrected to a kind.
- A name's letters are counted without its kind and direction, with "Saint" as "St", an ordinal as its
  digits, and other abbreviations in full. A name that's only a number doesn't count as short.
- Spaces inside a name cost nothing, unless a piece is a direction or an abbreviation. So "Ever Green"
  is Evergreen, but "South Gate" isn't Southgate, and "John s" isn't John's. Nor is "and" the same as
  "&", or "21st" the same as "Twenty-First".
- A kind that's tried as the end of the name may be run together with it, so "Oak Grove" finds Oakgrove
  Road. "Street" isn't, so "Fore St" doesn't find Forest Road.
- A kind is corrected only if it's written with four letters or more, so "Raod" is and "Rod" isn't.
  One that's a typo away from two kinds, as "Lace" is from Lane and Place, is tried as both.
- A letter that isn't from the Latin alphabet may count as more than one, in sizes and in typos.
- Candidates with equal scores are in the register's order.
- Rows are one street only if their street, town, region and postcode are spelled the same.
- A row's `first` and `last` have to be on its side. Unknown columns, such as `state`, are ignored.
- The aliases may leave out their `region` column too, but need the other four, even with no rows.
  Their first bad line is the one that's reported.
- A country's words are run together, so "U. S. A." is USA. Punctuation parts it from the word before,
  as in "62704-USA", and a dash or a bracket that stands before it is dropped with it.
- A street, town or region keeps its country if it's abbreviated ("Mt Lebanon"), but not if it's
  misspelled. It may be any row's, and may be just the country's name, as Georgia is.
- Ids needn't be unique. Blank lines are ignored, and an unknown field makes a message bad.
- A tool that stalls for a minute partway through a line is disconnected, even with questions open.
- A tool that's past README.md's limit for reading loses its connection, and the results that its
  system hadn't taken. Until then, or until it closes, it counts toward a `full` server.
- A shutdown doesn't wait for a tool whose `goodbye` was sent more than 2 seconds before.

### Readings that the owner has settled
- Addresses are read as English-speaking countries write them, with the house number before the
  street.
- 12B is in a range that has 12, and the result keeps the letter.
- A lone weak candidate is asked about, since a wrong match costs more than a question.
- The address's spelling decides whether a name may have two typos. So "Mdisn" isn't offered Madison,
  while "Mapples" is offered Maple.
- "Exactly one result" is kept for each connection. Nothing is saved, so after a broken one, a tool
  reconnects and sends the addresses that have no result.
- The word that a "#" touches may be a number. So "13#4 High St" is house 13, and "Floor 2#4" comes
  back as "Floor 2, #4", just as "Floor 2 #4" does. And "Flat 4# 13 High St" has the unit "# 13", and
  no house number.
- A "#" that touches a word takes no label from across a comma, so "13 High St Apt 4#, 62704" keeps
  its postcode.
- To tell whether a unit word is ahead of the street, the street begins at the first word after the
  first number, leaving out units and a letter that may be the number's. The register plays no part.
  So "2 B Floor, 13 High St" and "High St Apt, 4 Springfield" have no unit, while
  "2 Garden Flat, 13 High St" has "Flat 13", and "High St" for its town.
- Only README.md's forms are units.
- Postcodes have no country's form. So if a street has no postcode in the register,
  "3 High St 62704" is asked about, as "3 County Road 15" has to be.
- A question doesn't time out while its connection is busy, since the answer may be behind a batch.
  So a tool that never pauses gets no `timed_out` until it does.
- A unit may follow a place that's spelled as its row is, by rule 11. Otherwise
  "3 Camp St, Kangaroo Flat, 3555, Apt 4" would be matched in the town of Kangaroo, if there is one.
- A "#" in such a place isn't just punctuation, by rules 8 and 9, unless a row of that town has one.
  So "3 Oak Lane, Dublin #4" keeps its unit, and isn't in Dublin 4.
- The "#7" of a copied "Highway #7" is the street's, for rule 13, and a unit, for rules 9 and 11. So
  the row is offered, with "#7" in `extra`.
- A country that ends a row's postcode, as "NL" ends "1012 NL", is dropped, and the postcode then
  counts as missing. But by rule 13 it's kept where dropping it would lose the row that the address
  spells out.
- A country isn't dropped if it's any part of a unit, as "D" is in "Apt 4 D", by rule 9. Nor is one
  with a word like "4B", by rule 12.
- A name only keeps its country if all of it comes after the last unit, by rule 11. So
  "Apt 4 S, Australia" doesn't end in the region South Australia.
- A copied row doesn't go ahead of others with its score. There are ten candidates at most, with ties
  in the register's order. So rule 13 has a gap: a row with no postcode is only counted in `omitted`
  if ten earlier streets of that name and town also have the number.
- A street needs both numbers of a double number, by rule 2: each has to be in one of its ranges and
  on that range's side, though not in the same range. The numbers between them aren't checked.
- "12-14 D Arcy Rd" pays 25 for joining its letter to D'Arcy, as "12 D Arcy Rd" does. Otherwise
  "12-14 B Ridge Rd" would be a clear match for Bridge Road.
- "3 Floor 13 High St" is house 3 with "Floor 13", since the text can't settle it.
