// The textbook table for this distance, which is called optimal string alignment.
pub fn plain_count(a: [u8], b: [u8]) -> Int {
  var d = List.filled_by(a.size + 1, i => List.filled_by(b.size + 1, j => i + j))
  for i in 1..=a.size {
    for j in 1..=b.size {
      replaced = d[i - 1][j - 1] + if a[i - 1] == b[j - 1] { 0 } else { 1 }
      d[i][j] = min(replaced, min(d[i - 1][j], d[i][j - 1]) + 1)
      if i > 1 and j > 1 and a[i - 1] == b[j - 2] and a[i - 2] == b[j - 1] {
        d[i][j] = min(d[i][j], d[i - 2][j - 2] + 1)
      }
    }
  }

  d[a.size][b.size]
}
