# Address Matching Desk
This is a server for cleaning up customers' postal addresses, which often have abbreviations,
misspellings or no postcode. You give it a register of streets and their house numbers, and your tool
sends it batches of addresses over TCP. It returns each clear match at once, in the register's
spelling. When it isn't sure, it asks your tool to choose among the candidates, and carries on with
the other addresses meanwhile.

It's proved that a match's house number is copied unchanged from the address, that the street has that
number, and that the server asks when two streets' scores are close. That the right street gets the
best score is only tested. The last two sections list the [limits](#limits), and say in full
[what's proved and what's tested](#whats-proved-and-whats-tested).

## Try it
From the top of the project, build the server and start it on the sample register. It prints
`listening on 127.0.0.1:9000` when it's ready.

    stet build
    tmp/main --listen 127.0.0.1:9000 --register sample/register.csv --answer-timeout 5m

In a second terminal, use bash to connect, send a batch of three addresses, and read three replies:

    exec 3<>/dev/tcp/127.0.0.1/9000
    echo '{"type":"batch","addresses":[{"id":"ann","text":"12 Maple, Springfield"},{"id":"bo","text":"Apt 2, 742b evergren ter springfield"},{"id":"cy","text":"743 Evergreen Terrace"}]}' >&3
    head -n 3 <&3

Ann's address could be on two streets, so the server asks. Bo's is a clear match, and Cy's number
isn't on the street.

    {"type":"question","ticket":0,"id":"ann","candidates":[{"number":"12","street":"Maple Avenue","town":"Springfield","region":"IL","postcode":"62704","score":85},{"number":"12","street":"Maple Court","town":"Springfield","region":"IL","postcode":"62704","score":85}],"omitted":0}
    {"type":"result","ticket":1,"id":"bo","status":"matched","reason":"clear","address":{"extra":"Apt 2","number":"742b","street":"Evergreen Terrace","town":"Springfield","region":"IL","postcode":"62704","score":85}}
    {"type":"result","ticket":2,"id":"cy","status":"unmatched","reason":"no_such_number"}

Within the five minutes, answer the question by choosing candidate 1, which is the second. Then read
the result and close the connection:

    echo '{"type":"choose","ticket":0,"candidate":1}' >&3
    head -n 1 <&3
    exec 3>&-

Ann's address is now matched to Maple Court:

    {"type":"result","ticket":0,"id":"ann","status":"matched","reason":"chosen","address":{"number":"12","street":"Maple Court","town":"Springfield","region":"IL","postcode":"62704","score":85}}

Press Ctrl-C in the first terminal to stop the server. Without `--answer-timeout`, a question stays
open for 30 seconds.

## The register
The register is a CSV file, which the server reads as it starts. If a row is bad, the server stops and
gives its line number. It also stops if the file has no streets.

    street,town,region,postcode,first,last,side
    High Street,Springfield,IL,62704,1,99,odd

`side` is `odd`, `even` or `both`, and a street may have many rows. `region` and `postcode` may be
empty, and the `region` column may be left out.

## Aliases
Customers may not write the register's names. List the others in a second CSV file, such as
sample/aliases.csv:

    tmp/main --listen 127.0.0.1:9000 --register sample/register.csv --aliases sample/aliases.csv

    type,alias,street,town,region
    region,Illinois,,,IL
    town,Lincoln Park,,Springfield,IL
    street,Market Street,High Street,Springfield,
    country,USA,,,

An alias covers the register's rows that have all of its filled `street`, `town` and `region` cells,
spelled exactly. Those cells never name another alias.

| `type` | The alias stands for | Cells |
|-|-|-|
| `street` | each covered row's street | `street` is filled |
| `town` | its town | `town` is filled |
| `region` | its region, even an empty one | `town` or `region` is filled |
| `country` | nothing | all three are empty |

A row is bad if its type is unknown, its alias has no letter or digit, its cells break that table, or
it covers no row. That stops the server, with its line number. Repeated rows are fine, and so is a
file with only its header.

A street is scored as if the register also had it under each combination of its own names and its
aliases, so all the rules below apply to those too. It keeps its best score, and counts once. Matches
and candidates always have the register's own street, town and region. If the best score used a street
alias, they also have `alias`, as the file spells it. On equal scores the street's own name wins, and
then the file's earliest alias. So "13 Market St, Lincoln Park, Illinois, USA" gets:

    {"number":"13","street":"High Street","town":"Springfield","region":"IL","postcode":"62704","alias":"Market Street","score":85}

If an address ends in a country from the file, it's read as if it ended before that, though the 300
bytes still count it. The country has to be whole words. Case, accents, punctuation and commas don't
matter, but typos aren't corrected. Only the longest that fits is dropped, and it isn't in `extra`.
It's kept if:
- It's part of a unit, as in "Apt PH", or has a word like "4B".
- The address ends in a street, town or region that includes it, the register's or an alias. So
  "New Mexico" keeps its "Mexico".
- It ends a row's postcode, as in "Amsterdam, 1012 NL", and dropping it would lose that row.

## The protocol
Each message is a JSON object on one line, as in the example above. You send a `batch` of addresses,
and the server sends a `result` for each, or first a `question`.

The server repeats your `id`, and also gives each address a `ticket`, counting from 0 on each
connection. A question lists up to ten candidates, best first, and `omitted` counts the others.

| To answer a question | The result |
|-|-|
| `{"type":"choose","ticket":0,"candidate":1}`, counting from 0 | `matched` |
| `{"type":"reject","ticket":0}`, if none is right | `unmatched` |
| `{"type":"skip","ticket":0}`, if you can't tell | `ambiguous` |

| A result's `status` | Its `reason` |
|-|-|
| `matched`, with `address` | `clear`, `chosen` |
| `ambiguous`, with `candidates` and `omitted` | `timed_out`, `skipped`, `input_ended`, `shutdown`, `too_many_questions` |
| `unmatched` | `no_such_street`, `no_such_number`, `no_house_number`, `unclear_house_number`, `too_long`, `rejected` |
| `unchecked`, so send it again later | `shutdown` |

- An answer that can't be used gets `{"type":"refused","ticket":0,"reason":…}` and changes nothing.
  The reason is `no_open_question` or `no_such_candidate`.
- If you close your sending side, open questions become ambiguous at once, and the server closes
  after the last result.
- When the server ends a connection, it sends the results that it owes, and then
  `{"type":"goodbye","reason":…}`. The reason is `bad_message` (with a `detail`), `line_too_long`,
  `idle` (after a minute with no input and no open question), `shutdown` or `full`. A line that's bad
  or too long submits nothing, and neither do the lines after it.
- After its `goodbye`, the server ignores what you send, so a late answer costs you nothing. Close the
  connection when you've read it.
- You may read slowly, within the limit for reading that's given under "Limits".
- Lines are handled in order, so an answer waits for the batches before it. That time doesn't count
  toward the answer timeout. Keep reading as you send, since the server reads only 4 MiB ahead.

## Double numbers
A double number, as in "13-15 High St", is two numbers joined by one hyphen or en dash ("–"), with no
spaces. Each has 1 to 18 digits, and the second has the greater value. It may stand wherever a house
number may, and `number` has all of it, with its own dash and any leading zeros.

It costs no points: streets get the scores that they'd get for its first number, except that a lone
letter after it is never part of it. A street has the number only if it has both, each in one of its
ranges and on that range's side. The numbers between them aren't checked. So in the sample,
"13-14 High St, Springfield" matches, while "742-745 Evergreen Ter" is `no_such_number`. So is
"99-101 High St", since those two houses have different postcodes.

"15-13", "13-13", "123-5", "13A-15", "13-15B", "13-", "13-15-17" and "13/15" are
`unclear_house_number`. "13 - 15" and "13 & 15" aren't double numbers, and nor is a unit's label
("Apt 2-4") or a postcode after the street ("62704-1234").

## Units
A unit is a unit word, perhaps with a full stop, then perhaps "#", "No" or "No.", and then a label,
which has a digit, is one letter or is "PH". The words are Apartment, Apt, Flat, Floor, Room, Ste,
Suite, Unit and "#". Case doesn't matter. Spaces are optional next to "#", after a full stop, and
before a label that begins with a digit, so "Apt # 4", "Apt4", "Apt.B" and "Flat No. 4" are all
units. A "#" with a label after it begins a unit even when it touches the word before it, so "St#4"
is read as "St #4" is.

These are units too, but only when a comma or the end of the address comes next:
- Such a unit and then a lone letter, with no comma between: "Apt 4 B".
- Such a unit, "&" and another label, with spaces but no comma between: "Unit 4 & 5".
- An ordinal in digits and then "Floor": "2nd Floor". It takes no label from across the comma.
- One to three digits and then one letter, past the comma that ends the street: "13 High St, 4B, Ely".

Once the street has begun, a lone letter straight after a unit is never part of the street. If it
isn't the unit's, it begins the town, as in "13 High St Apt 4 W Springfield". Ahead of the street,
as in "113 Apt 4 N Main St", it begins the street.

After the street, a comma may come between a unit word and its label. Ahead of the street, it may
only if the label stands alone, with a comma or the end of the address next, as in
"Flat, 4, 13 High St". Otherwise the word is an ordinary one, so "Garden Flat, 13 High St" is house
13, with "Garden Flat" in `extra`.

A unit plays no part in matching. It comes back in `extra` as written, with each run of spaces as one.

Where a word like "4B" isn't a unit, it may be part of a street's name ("Route 9W"), and a match that
would drop it is never clear.

## Towns and postcodes
After the street, words with digits are the postcode, and the others are the town and region. But
where what follows the street's comma is a row's town, then perhaps its region, then perhaps its
postcode, as the register spells them, it's read as just that, whatever the rules for units and
digits say. So "Kangaroo Flat, 3555", "100 Mile House" and "Cork, T12 XYAF" match their rows. Case,
accents, punctuation and commas among them don't matter, and a unit may come before or after them.

A street's kind or direction never joins the town across a comma, so "12 Main St W, Hartford" isn't in
West Hartford. A whole town may come before the first comma, as in "13 High St Springfield, IL".

Words that are a row's town, or its town and region, are never cut or joined to make a different town
and region. So "Victor, IA" isn't Victoria, if the register has Victor. Otherwise spaces cost nothing.
Nor is a town that the register or the aliases have ever corrected as a typo, even when a region
follows it. A region that the row leaves out counts as the wrong town.

A street whose own name has a comma or the form of a unit ("Highway #7") is offered if it's copied
from the register, with a comma and such a place after it. It isn't a clear match then, and what
looked like a unit is still in `extra`.

## Scores
A street starts with 100 points. Case, accents, punctuation and common abbreviations cost nothing.

| Difference | Cost |
|-|-|
| No town, or no postcode | 5 each |
| A street alias, or a town alias. A region alias costs nothing | 5 each |
| No kind ("Road") or no direction ("North") | 10 each |
| A typo in the street's name (with its direction), its kind or the town | 10 each, or 15 in a street name of up to four letters |
| Two typos in a street's name, if the address spells it with seven letters or more | 25 |
| A lone letter after the house number that has to be joined to the name ("12 D Arcy" for D'Arcy) | 25 |
| The wrong kind or direction | 25 each |
| A word with a digit straight after a street that has no postcode ("County Road 12" for County Road) | 25, in place of the 5 for no postcode |
| The wrong town or postcode | 25 if the other one is right, apart from a typo in the town. Otherwise there's no match |

A last word that could be the kind is also tried as the end of the name, so "12 Oak Grove" finds Oak
Grove Road, less 10 for no kind.

The candidates are the streets that score at least 60 and have the house number. The best is a clear
match if it scores 80, leads the others by 10, isn't beaten by a street that lacks the number, and
isn't in doubt. Otherwise the server asks. It's in doubt if:
- It would drop a word like "4B", or is a street like "Highway #7" that was found by its unit.
- It takes part of a register's town for a unit or a postcode, as "Dublin 4, D04" in Dublin would.
- The same words are one row's town and another's town and region, as "Port Washington" may be, and
  neither a comma nor the postcode says which.

## Speed
With 50,000 drawn street names, one connection matched about 8,000 misspelled addresses a second. With
500,000, it matched about 700. Those figures are from one core of a Xeon server. Yours will depend on
your machine, and on how alike your streets' names are, so measure before you rely on them.

To measure, run `stet build`, and then this from the top of the project. Its line for "misspelled" has
the time for 20,000 addresses, from connecting to reading the last result.

    (cd tmp && STREETS=50000 PROGRAM=./main PORT=9000 ../test/load.py)

## Limits
- **Connections**
  - There's no sign-in or TLS, so listen only where you trust the callers. Nothing is saved.
  - A line may have 1 MiB, an id 200 bytes and an address 300. A connection may have 20,000 open
    questions.
  - The server gives up on a tool when it has seen no reading for ten minutes, and so no sooner than
    ten minutes after its `goodbye`. It only sees your system take more of its output, which may be in
    steps of 360 KB. In a shutdown, you have about 3 seconds.
  - A street name that thousands of towns have is much slower to match than the figures above, even
    with its town and postcode.
- **House numbers and units**
  - "4-13 High St" may mean flat 4 at house 13, but it's read as a double number, and may be a clear
    match with `number` "4-13".
  - "Garden Flat, 13, High St" could mean flat 13 or house 13, so it's `no_house_number`.
  - "2 Garden Flat, 13 Broadway" has the form of "13 High Apt, 4 St Albans". So it's read as house 2
    with "Flat 13", and is a clear match if the town of Broadway has a 2 Garden Road.
  - "3 Floor 13 High St" may mean the third floor of house 13, but it's house 3 with "Floor 13".
  - A stray word with a digit, unless it's like "4B", may be taken for a postcode or part of one, and
    not come back. The "12" of "13 High St, 12, Ely" is one.
- **Streets**
  - Only the words in `kind_spellings`, at the top of src/names.stet, count as kinds. "Mews" doesn't,
    so "12 Oak" is clear for Oak Road even if the town has an Oak Mews.
  - A name that ends in a word like "Court" isn't found if it has both a typo and no kind. So
    "12 Erls Court" doesn't find Earls Court Road.
  - "Ridgeway" misses Ridge Way, and may be a clear match for Ridgeway Road instead.
  - A space or a hyphen beside a digit matters, so "FM1960" misses FM 1960, and "Highway 7-A" misses
    Highway 7A.
  - Roman numerals and some numbers in words are corrected as typos. So "Henry VII Rd" may be clear for
    Henry VIII Road, and "Sixty St" for Sixth Street. "40th St" doesn't find Fortieth Street.
  - A copied row with no postcode is only counted in `omitted` if ten earlier streets of its name and
    town also have the number.
- **Towns, regions and postcodes**
  - A place that looks like a unit or has digits, such as "Kangaroo Flat, 3555", may stay unmatched if
    it's misspelled, or if no comma ends the street.
  - With no comma after the street, "3 Oak Lane Dublin 4" may be clear in Dublin, though the register
    has Dublin 4.
  - A region may be corrected to another, even if the register has both. So "Newton, Mass" may be
    clear in Newton, Miss.
  - "N.Y." may count as the wrong region for NY, as it does before "12207-1234", after a misspelled
    town, or with no comma after the street.
  - A row with no postcode may be clear for an address that has only another town's postcode.
  - A ZIP+4 with no hyphen, such as "893011234", is the wrong postcode for 89301.
- **Countries**
  - A country isn't checked against the row, so "13 High St, Springfield, UK" is clear in Illinois.
  - A country isn't dropped if a postcode or a unit follows it.
  - If the register has Azusa, "AZ, USA" may be taken for that town, and keeps its country.

## What's proved, and what's tested
`stet prove` checks the proofs, and `stet test --scripts` runs the tests. The proofs are about calls
that return, so they don't rule out a panic.

**Countries.** It's proved that nothing is dropped from an address but one of the countries that were
loaded, from its end, and nothing from one that's too long. The proofs below are about the address
that's left. When a country is dropped, and when it's kept, is only tested.

**The house number and `extra`.** It's proved that:
- A match's or a candidate's house number is a whole word of the address, less any full stop, and
  perhaps with the next word as its letter. Every word ahead of it is in `extra`, or is "No".
- The number is in one of its street's ranges, and on that range's side. So are both numbers of a
  double one.
- A house number is taken as a double number exactly when it has the form given above.
- Every word but "No" goes into the number or `extra`, or is read as part of the street, town, region
  or postcode. Every match and candidate has all of that `extra`.

That doesn't mean that every word comes back. The register's spelling replaces the street, town,
region and postcode, so a word that's wrongly read as part of them is lost, as the "1204" of
"13 High St, Springfield 62704, 1204" is.

These are only tested:
- That a clear match doesn't swallow the house number's letter or the street's own number.
- That an address with a house number isn't refused, and that one like "13A-15" or "13/15" is.
- Which words make a unit. So it's only tested that a unit's label and the house number aren't taken
  for each other, and that a unit is kept whole and doesn't decide the street.
- That `extra` has nothing added, and keeps its order.

**The match.** It's proved that the search misses no street that would get a score, under its own name
or a street alias, and that:
- A match or a candidate is a street of the register, with its best score for that address. A street
  counts once, however many aliases it has.
- Its `alias`, if it has one, is the name that got that score, and covers that street. On equal scores
  the street's own name wins, and then the earliest alias.
- There's a clear match exactly when a street meets the conditions under "Scores".
- Otherwise, if any street scores at least 60 and has the number, the address needs a question. That
  lists the best ten, or all of them if there are fewer, best first and then in the register's order.
  `omitted` counts the rest.
- Otherwise it's `no_such_number` if some street scores at least 60, and `no_such_street` if none does.
- A register that loads has a street.

So the choice among the scores is proved, but not that the right street gets the best score. What the
choice rests on is only tested:
- Which words are the street's name, its kind, the town and the postcode. That includes reading a
  row's place as the register spells it, and matching or offering a copied row.
- That a street's end stays out of the town, and that a register's town is never cut, joined or
  corrected to another. So it's only tested that a clear match is in the town that was written.
- That case and accents are ignored, that typos are counted rightly, that scores follow the table, and
  that a double number gets its first number's scores.
- That a street which has the number is never taken to lack it. Only the reverse is proved.
- Which matches are in doubt.
- That the files are read rightly, that an alias is given to every row that it covers, and that a town
  or region alias stands for no other row.

src/model.tests compares the answers with a plain scoring of every row of random registers, under
every combination of its names. src/copies.tests copies rows whose names look like units, and
src/towns.tests draws towns that could be taken for each other. They don't rule out the wrong
and missed streets that are listed under "Limits".

**Results and questions.** Each connection has a desk (src/desk.stet), which keeps track of its
addresses and open questions. It's proved that:
- The desk never returns two results for an address. By the end it has returned one for each address
  that it was given, unless the connection broke or the server cut it off.
- An address's result has its own id, and says what matching found. One that needs a question gets it
  if there's room, and is otherwise ambiguous with `too_many_questions`.
- A valid answer to an open question is accepted, and finishes just that address, as the answer says.
  Any other is refused with the right reason, and changes nothing.
- A question gets the whole answer timeout, and the desk's check for overdue questions misses none.
  One that's never answered leaves its address ambiguous.
- The message that's built for a result or a question has the desk's ticket, id, address, candidates
  and `omitted`, and the right `status`.

These are only tested:
- That each address in a batch reaches the desk, and each answer with the right ticket and choice.
- A result's `reason`, the JSON, and that each message is written once, however the input is cut up
  or ends.
- That a tool which reads slowly or answers late gets all of its messages. test/late_answer.py tries
  that on the built server, and slow/ten_minutes_of_reading.py does for the whole ten minutes.
- That the server keeps time for its questions, and wakes when one is due.
- That an open question or a long batch holds up no other address or connection, and the size limits.
  test/load.py tries those on the built server.

That the clock for questions never goes back is checked at run time.
