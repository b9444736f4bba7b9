test "case, accents and punctuation are dropped" {
  expect of("St. John’s  CAFÉ-Row") == ["st", "johns", "cafe", "row"]
  expect of(" .- ").is_empty()
}

test "a fraction stays a number" { expect of("½") == ["1", "2"] }
