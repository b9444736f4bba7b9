# Reviews

## 2027-01-07, of commit eba78cd
Tried on the built server:
- The edges of double numbers, units, countries, aliases and scores, and 300,000 generated addresses
  with odd text. On 100,000 of those, "13-15" got the same streets and scores as "13".
- Files with a BOM, CRLF, spaces, repeats, open quotes or bad bytes, and ones cut short or swapped.
- Bad, long, cut and dribbled lines, repeated and late answers, stalls of over a minute, 500 tools at
  once, 200,000 addresses on a connection, a shutdown while busy, and registers of 500,000 rows.

There was no panic, no lost or repeated result, and no changed house number. The bugs are all in
which street an address gets. Each register below has the header
`street,town,region,postcode,first,last,side`, and there are no aliases.

### Bugs, worst first
**1. The end of a street joins the town across the comma, for a clear match in the wrong town.**

    Main Street,Hartford,CT,06103,1,200,both
    Main Street,West Hartford,CT,06107,1,200,both

- Input: "12 Main St W, Hartford, CT".
- Right: a question, with just Hartford's Main Street, at 70. That's the answer without the second
  row. README.md says that a row's town and region after the street's comma are "read as just that".
  So West Hartford is the wrong town, and with no postcode it's no match.
- Got: `matched`, `clear`, for Main Street, **West Hartford**, 06107, at 95. In the same way,
  "12 Park Ave S, Orange, NJ" is clear for South Orange, if both towns have a Park Avenue.

**2. A town that the register has is corrected to another town, if a region follows it.**

    High Street,Boston,MA,02110,1,200,both
    High Street,Bolton,,01740,1,200,both

- Input: "12 High St, Bolton, MA".
- Right: anything but a match in Boston. NOTES.md says that a town that the register has is never
  corrected as a typo. By its other rules this is `no_such_street`, since a region that the row
  leaves out counts as the wrong town. Without the "MA", it's clear for Bolton.
- Got: `matched`, `clear`, for High Street, **Boston**, 02110, at 85. It's the same if the register's
  Bolton has another region.

**3. A street whose name ends in a word like "Grove" or "Court" isn't found without its kind.**

    Oak Grove Road,Ely,,CB7,1,200,both
    Oak Avenue,Ely,,CB7,1,200,both

- Input: "12 Oak Grove, Ely".
- Right: a clear match for Oak Grove Road at 85. By README.md's table, no kind costs 10 and no
  postcode 5. "12 Oakgrove, Ely" does get that, and NOTES.md says that such a space costs nothing.
- Got: a question with **only Oak Avenue**, at 70, and `omitted` 0. With just the first row,
  "12 Oak Grove, Ely CB7" is `no_such_street`. So is "12 Earls Court, London" for Earls Court Road.

**4. A space before "Way" hides a street, and another may then be a clear match.**

    Ridge Way,Ely,,CB7,1,200,both
    Ridgeway Road,Ely,,CB7,1,200,both
    Kingsway,London,,WC2,1,200,both

- Input: "12 Ridgeway, Ely CB7", and "12 Kings Way, London WC2".
- Right: Ridge Way is matched or at least offered, and so is Kingsway. Each differs from its address
  only by a space. NOTES.md says that "spaces inside a name cost nothing, unless a piece is a direction
  or an abbreviation", and "Way" is neither. If "name" there is meant to leave out the kind, this is
  a limit for the owner to decide, and the note should say so.
- Got: `matched`, `clear`, for **Ridgeway Road** at 90, and `no_such_street`.

### For the owner to decide
README.md or NOTES.md names these limits. Each was tried, and could hurt a customer. They use the
sample unless they give rows.
- **A flat's number can vanish from a clear match.** "13 High St, Springfield 62704, 1204" is clear at
  100 with no `extra`, and so is the same with "B4" or "(Apt4)" for "1204". "12B" is kept.
- **A place that contradicts the row may still be clear.** "Shelbyville, 13 Maple Ave" is clear for
  Springfield at 90, with "Shelbyville" in `extra`. "13 High St, Springfield, UK" is clear in Illinois.
- **"4-13 High St, Springfield" is clear as a double number,** though it may be flat 4 at house 13.
  So is "1-99", which is too wide to be one building.
- **"2 Garden Flat, 13 Broadway" is clear for 2 Garden Road** in a town of Broadway, if there is one.
- **A copied row with no postcode may not be offered,** if ten earlier rows of its street and town
  have the number.
- **An alias's `region` is ignored if its column is headed `Region` or `state`,** with no warning. So
  `street,Market Street,High Street,Ely,Cambs` then gives a clear match in Ely, NV, too.

Neither file names these, and an owner could have wanted them:
- **A row with no postcode is clear for another town's postcode.** With Main Street in Hartford 06103,
  and High Street in Ely with none, "12 High St, 06103" is clear for Ely at 90.
- **Only some words count as kinds, and no page lists them.** With Oak Road and Oak Mews in Bath,
  "12 Oak, Bath" is clear for Oak Road at 85, though Oak Road and Oak Lane would be asked about.
- **A common street name is slower than README.md's figures, even with its town and postcode.** With
  500,000 rows, "12 Main St, TOWN, IL POSTCODE" takes 3 ms if 10,000 towns have a Main Street. It takes
  50 ms if 20,000 towns, with aliases, each have four streets called Main.
