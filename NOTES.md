# Notes

## Open questions about the spec
- **Which country's addresses?** The spec doesn't say. They're read as English-speaking countries
  write them, with the house number before the street.
- **Is 12B in a range that has 12?** We take it that it is, and the result keeps the letter.
- **What if there's one candidate, but it's a weak one?** The spec has only clear matches and close
  contests. We ask about it, since a wrong match costs more than a question.
- **What about results that a broken connection loses?** "Exactly one result" is kept for each
  connection. Nothing is saved, so a tool reconnects and sends the addresses that have no result.

## Rules that must always hold
1. My house number is never changed to make a match.
2. I'm never matched to, or offered, a street that doesn't have my number in its range and on its
   side.
3. Every address that I submit gets exactly one result.
4. The server never guesses: if two streets are close, it asks me.
5. My choice completes the address that I was asked about, with the candidate that I chose.
6. If I don't answer, the address is marked ambiguous.
7. An open question doesn't hold up my other addresses, or anyone else's.
