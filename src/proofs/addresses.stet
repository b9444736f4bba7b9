// How an address's parts relate to its tokens.
part of addresses

// The number is this word without a full stop, and perhaps then the next word, which is its letter.
spec fn is_number_at(number: HouseNumber, first: Token, tokens: [Token]) -> Bool {
  word = first.without_stop()
  number.written == word or any letter in tokens {
    letter.start > first.start
      and number.written == word + " " + letter.text
      and every other in tokens { other.start <= first.start or other.start >= letter.start }
  }
}

spec fn Reading.has(self, word: Text) -> Bool {
  @street.has(word) or @town.has(word) or @postcode.has(word)
}

spec fn Reading.has_words_of(self, token: Token) -> Bool {
  words.of(token.text) returns _ and every word in words.of(token.text) { @has(word) }
}
