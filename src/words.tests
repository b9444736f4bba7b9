test "case, accents and punctuation are dropped" {
  expect of("St. John’s  CAFÉ-Row") == ["st", "johns", "cafe", "row"]
  expect of(" .- ").is_empty()
}

test "a fraction stays a number" { expect of("½") == ["1", "2"] }

type Letter = u8 where 'a' <= it <= 'z'

test "nothing that's typed for an apostrophe splits a word" (before: Letter, after: Letter) {
  for mark in "'’‘‛ʼ′＇`´".chars {
    expect (mark, of("{Char(before)}{mark}{Char(after)}").join(" "))
      == (mark, "{Char(before)}{Char(after)}")
  }
}
