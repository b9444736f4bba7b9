import ./textbook { plain_count }

test count {
  "maple", "maple", 0  => 0
  "maple", "mapel", 2  => 1
  "maple", "mple", 2   => 1
  "maple", "marple", 2 => 1
  "maple", "naple", 2  => 1
  "maple", "ampel", 2  => 2
  "maple", "ampel", 1  => none
  "", "ab", 2          => 2
}

// All the words of up to four letters from a to d.
fn small_words() -> List<Text> {
  var all: List<Text> = [""], at = 0
  while all[at].size < 4 {
    for letter in ["a", "b", "c", "d"] { all.push(all[at] + letter) }
    at += 1
  }

  all
}

test "counts and searches agree with the textbook on all small words" {
  all = small_words()
  var index = Index {}
  for word in all { index.add(word) }
  for word in all {
    distances = all.map(other => plain_count(word, other))
    for limit in 1..=2 {
      var near = List<Str>()
      for at, other in all {
        expect count(word, other, limit)
          == if distances[at] <= limit { distances[at] } else { none }
        if distances[at] <= limit { near.push(other) }
      }

      expect index.near(word, limit) == near
    }
  }
}
