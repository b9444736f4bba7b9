# Reviews

## 2027-01-07, of commit eba78cd
Tried on the built server:
- The edges of double numbers, units, countries, aliases and scores, and 300,000 generated addresses
  with odd text. On 100,000 of those, "13-15" got the same streets and scores as "13".
- Files with a BOM, CRLF, spaces, repeats, open quotes or bad bytes, and ones cut short or swapped.
- Bad, long, cut and dribbled lines, repeated and late answers, stalls of over a minute, 500 tools at
  once, 200,000 addresses on a connection, a shutdown while busy, and registers of 500,000 rows.

There was no panic, no lost or repeated result, and no changed house number. The bugs are all in
which street an address gets. Each register below has the header
`street,town,region,postcode,first,last,side`, and there are no aliases.

### Bugs, worst first
**1. The end of a street joins the town across the comma, for a clear match in the wrong town.**

    Main Street,Hartford,CT,06103,1,200,both
    Main Street,West Hartford,CT,06107,1,200,both

- Input: "12 Main St W, Hartford, CT".
- Right: a question, with just Hartford's Main Street, at 70. That's the answer without the second
  row. README.md says that a row's town and region after the street's comma are "read as just that".
  So West Hartford is the wrong town, and with no postcode it's no match.
- Got: `matched`, `clear`, for Main Street, **West Hartford**, 06107, at 95. In the same way,
  "12 Park Ave S, Orange, NJ" is clear for South Orange, if both towns have a Park Avenue.

**2. A town that the register has is corrected to another town, if a region follows it.**

    High Street,Boston,MA,02110,1,200,both
    High Street,Bolton,,01740,1,200,both

- Input: "12 High St, Bolton, MA".
- Right: anything but a match in Boston. NOTES.md says that a town that the register has is never
  corrected as a typo. By its other rules this is `no_such_street`, since a region that the row
  leaves out counts as the wrong town. Without the "MA", it's clear for Bolton.
- Got: `matched`, `clear`, for High Street, **Boston**, 02110, at 85. It's the same if the register's
  Bolton has another region.

**3. A street whose name ends in a word like "Grove" or "Court" isn't found without its kind.**

    Oak Grove Road,Ely,,CB7,1,200,both
    Oak Avenue,Ely,,CB7,1,200,both

- Input: "12 Oak Grove, Ely".
- Right: a clear match for Oak Grove Road at 85. By README.md's table, no kind costs 10 and no
  postcode 5. "12 Oakgrove, Ely" does get that, and NOTES.md says that such a space costs nothing.
- Got: a question with **only Oak Avenue**, at 70, and `omitted` 0. With just the first row,
  "12 Oak Grove, Ely CB7" is `no_such_street`. So is "12 Earls Court, London" for Earls Court Road.

**4. A space before "Way" hides a street, and another may then be a clear match.**

    Ridge Way,Ely,,CB7,1,200,both
    Ridgeway Road,Ely,,CB7,1,200,both
    Kingsway,London,,WC2,1,200,both

- Input: "12 Ridgeway, Ely CB7", and "12 Kings Way, London WC2".
- Right: Ridge Way is matched or at least offered, and so is Kingsway. Each differs from its address
  only by a space. NOTES.md says that "spaces inside a name cost nothing, unless a piece is a direction
  or an abbreviation", and "Way" is neither. If "name" there is meant to leave out the kind, this is
  a limit for the owner to decide, and the note should say so.
- Got: `matched`, `clear`, for **Ridgeway Road** at 90, and `no_such_street`.

### For the owner to decide
README.md or NOTES.md names these limits. Each was tried, and could hurt a customer. They use the
sample unless they give rows.
- **A flat's number can vanish from a clear match.** "13 High St, Springfield 62704, 1204" is clear at
  100 with no `extra`, and so is the same with "B4" or "(Apt4)" for "1204". "12B" is kept.
- **A place that contradicts the row may still be clear.** "Shelbyville, 13 Maple Ave" is clear for
  Springfield at 90, with "Shelbyville" in `extra`. "13 High St, Springfield, UK" is clear in Illinois.
- **"4-13 High St, Springfield" is clear as a double number,** though it may be flat 4 at house 13.
  So is "1-99", which is too wide to be one building.
- **"2 Garden Flat, 13 Broadway" is clear for 2 Garden Road** in a town of Broadway, if there is one.
- **A copied row with no postcode may not be offered,** if ten earlier rows of its street and town
  have the number.
- **An alias's `region` is ignored if its column is headed `Region` or `state`,** with no warning. So
  `street,Market Street,High Street,Ely,Cambs` then gives a clear match in Ely, NV, too.

Neither file names these, and an owner could have wanted them:
- **A row with no postcode is clear for another town's postcode.** With Main Street in Hartford 06103,
  and High Street in Ely with none, "12 High St, 06103" is clear for Ely at 90.
- **Only some words count as kinds, and no page lists them.** With Oak Road and Oak Mews in Bath,
  "12 Oak, Bath" is clear for Oak Road at 85, though Oak Road and Oak Lane would be asked about.
- **A common street name is slower than README.md's figures, even with its town and postcode.** With
  500,000 rows, "12 Main St, TOWN, IL POSTCODE" takes 3 ms if 10,000 towns have a Main Street. It takes
  50 ms if 20,000 towns, with aliases, each have four streets called Main.

## 2027-01-07, a second review, of commit 9906741
The code is the same as above, so those bugs stand, and the numbers go on from them. Tried on the
built server:
- Real towns, regions and numbered roads whose words run together or differ by a letter, dotted
  regions, full stops after units, ʻokinas, invisible characters and text that Unicode expands.
- Tools that read slowly and answer late, an 80-second batch with half a line behind it, 20,000 open
  questions and then a name that 100,000 streets have, and the shortest and longest answer timeouts.
- Registers with ragged rows, repeated columns or headers, and ones read through a link or a pipe.

There was no panic and no repeated result. Registers have the same header as above, and aliases
have `type,alias,street,town,region`.

### Bugs, worst first
**5. A tool that reads slowly and answers a question loses results that it's owed.**

- Input: with the sample and the default timeout, send one batch of 1,000 addresses. Each is
  "13 High St, Springfield", but ticket 500 is "12 Maple, Springfield". Keep the connection open, read
  five lines a second, and send a `choose` on reading the question.
- Right: 1,000 results, with `timed_out` for ticket 500. SPEC.md gives every address one, and README.md
  says that the server sends those that it owes when it ends a connection. NOTES.md excuses a tool
  that doesn't read for a minute, but this one never stops. If it doesn't answer, it gets them all.
- Got: **667 results**, no `goodbye`, and "Connection reset by peer", in four runs out of four.
- To see it in 7 seconds, follow the batch with a bad line, and read 100 lines a second. The count
  depends on the sockets' buffers: 300 addresses lost none, and some larger batches lost none either.

**6. A town and its region are run together into another town, for a clear match in another state.**

    Main Street,Victor,IA,52347,1,200,both
    Oak Street,Victoria,TX,77901,1,200,both

- Input: "12 Oak St, Victor, IA".
- Right: `no_such_street`, as "12 Oak St, Victor" gets. README.md says that a row's town and region
  after the street's comma are "read as just that", and Victor has no Oak Street.
- Got: `matched`, `clear`, for Oak Street, **Victoria, TX**, at 95. The other way round,
  "12 Main St, Victoria" is clear for Victor, IA, at 95.

**7. A region that the register has is corrected to another, for a clear match in another state.**

    Main Street,Newton,Miss,39345,1,200,both
    Oak Street,Boston,Mass,02110,1,200,both

- Input: "12 Main St, Newton, Mass".
- Right: `no_such_street`, as "12 Main St, Newton, Ohio" gets. "Mass" is the register's own name for
  another region, and NOTES.md says that a region that's spelled differently counts as the wrong town.
  Unlike in bug 2, the town is spelled as the row's is.
- Got: `matched`, `clear`, for Main Street, Newton, **Miss**, at 85. It's the same if the register has
  MS and MA, and the aliases are `region,Miss,,,MS` and `region,Mass,,,MA`.

**8. One row in Azusa stops "USA" being dropped from addresses that end in "AZ, USA".**

    Main Street,Phoenix,AZ,85003,1,200,both
    Foothill Boulevard,Azusa,CA,91702,1,200,both

- Input: "12 Main St, Phoenix, AZ, USA", with the alias `country,USA,,,`.
- Right: a clear match in Phoenix at 95, which is the answer without the second row. README.md keeps
  a country if the address ends in a town that includes it, and this one doesn't end in Azusa.
- Got: **`no_such_street`**. And "12 Foothill Blvd, AZ, USA" is clear for Azusa, **CA**, at 95.

**9. "N.Y." is the wrong region with a ZIP+4, or with no comma after the street.**

    Main Street,Albany,NY,12207,1,200,both

- Input: "12 Main St, Albany, N.Y. 12207-1234", and "12 Main St Albany, N.Y.".
- Right: clear matches at 100 and 95, as both get with "NY". Punctuation costs nothing, and NOTES.md
  says that "N.Y." is NY and that a postcode with an extra part counts as right.
- Got: **a question** at 75, and **`no_such_street`**. With a row in Washington, DC, "Washingtn, D.C."
  is `no_such_street` too, while "Washingtn, DC" is clear at 85.

**10. A space or a hyphen beside a digit in a street's name hides the street.**

    FM 1960,Humble,TX,77338,1,200,both
    Highway 7A,Humble,TX,77338,1,200,both
    Highway 7,Humble,TX,77338,1,200,both

- Input: "12 FM1960, Humble, TX 77338", and "12 Highway 7-A, Humble, TX 77338".
- Right: FM 1960 and Highway 7A are matched or at least offered. Punctuation costs nothing, and nor do
  spaces inside a name, by NOTES.md. Its exception for abbreviations might cover "FM", but not "7-A",
  or the sample's "1000 Route66, Springfield", which isn't found either.
- Got: **`no_such_street`**, and a question with **only Highway 7**, at 75, and `omitted` 0.

### For the owner to decide
README.md or NOTES.md names these limits, or its rules allow them. They use the sample unless they
name other streets.
- **A full stop spoils a unit whose label is a letter.** "13 High St, Springfield, Apt B." is
  `no_such_street`, though "Apt B", "Apt 4." and "Apt 4 B." are clear. With the postcode it's asked
  about, and no candidate has the flat in `extra`.
- **A unit that was left blank takes the postcode for its label.** "13 High St, Springfield, Apt, 62565"
  is clear for 62704, with "Apt 62565" in `extra`, though that's Shelbyville's postcode.
- **A letter may join or leave the house number.** "12 K Street, Leeds" is clear for house "12 K" in
  Street Lane. "12 E High St, Leeds LS8" offers High Street as house "12", though "12 D" would be kept.
- **An address with no street after its number is clear for a street named after its town.** With a
  London Road in Bath, "13, London" and "High Street, 13, London" are both clear for it at 80.
- **A typo isn't corrected if a short word is also split off or joined on.** "Mc Donald St" and
  "McDonnald St" find McDonald Street, but "Mc Donnald St" doesn't. Nor does "Lacross" find La Crosse.

Neither file names these, and an owner could have wanted them:
- **Roman numerals, and some numbers in words, are corrected as typos.** "Henry VII Rd" is clear for
  Henry VIII Road at 85, and "Sixty St" for Sixth Street. "40th St" doesn't find Fortieth Street.
- **A ZIP+4 with no hyphen is the wrong postcode.** With Main Street in Ely, 89301,
  "12 Main St, 893011234" is `no_such_street`, while "89301-1234" is clear.
