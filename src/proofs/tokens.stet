// How an address's tokens relate to its text.
part of tokens

// Whether a space or a comma of this size is at this position.
spec fn is_gap(text: Str, at: Int, size: Int) -> Bool {
  text.size <= Size.max_items()
    and text.bytes.decode_char(at) is some((c, width))
    and width == size
    and (c.is_space() or c is ',' | ';' | '\n')
}

// A word may begin or end here: at either end of the text, beside a gap, or before a "#".
spec fn is_edge(text: Str, at: Int) -> Bool {
  at == 0
    or at == text.size
    or text.get(at) == '#'
    or any size in 1..=4 { is_gap(text, at, size) or is_gap(text, at - size, size) }
}

spec fn Token.end(self) -> Int { @start + @text.size }

spec fn Token.is_word_of(self, text: Str) -> Bool {
  @text.size > 0
    and appears_at(text.bytes, @text.bytes, @start)
    and is_edge(text, @start)
    and is_edge(text, @end())
}

pub spec fn are_in_order(tokens: [Token]) -> Bool {
  every j in 0..tokens.size {
    every i in 0..j { tokens[i].end() <= tokens[j].start }
  }
}

spec fn is_in_gap(text: Str, at: Int) -> Bool {
  any start in at - 3..=at {
    any size in at - start + 1..=4 { is_gap(text, start, size) }
  }
}

// These are whole words of the text, in order, and leave out nothing before `end` but the gaps.
spec fn are_words_of(tokens: [Token], text: Str, end: Int) -> Bool {
  are_in_order(tokens)
    and every token in tokens { token.is_word_of(text) and token.end() <= end }
    and every at in 0..end {
      is_in_gap(text, at) or any token in tokens { token.start <= at < token.end() }
    }
}

pub spec fn Token.without_stop(self) -> [u8] { @text.bytes.strip_suffix(".") else @text.bytes }

pub spec fn Token.is_no(self) -> Bool { words.of(@text) returns _ and words.of(@text) == ["no"] }

// Each token is still there or is in one of the texts, and the rest are as they were.
pub spec fn are_moved(before: [Token], after: [Token], texts: [Text]) -> Bool {
  are_in_order(after) and every token in after { before.has(token) } and every token in before {
    after.has(token) or any text in texts { text.contains(token.text) }
  }
}
