// What the tests of matching share: making a register, reading a verdict, and drawing names.
import random
import ./matching { Candidate, Verdict, judge }
import ./register { Register, Street }

pub const sample_file: [u8] = embed "../sample/register.csv"
pub const sample_alias_file: [u8] = embed "../sample/aliases.csv"
pub const sample_rows = without_header(sample_file)
pub const sample_aliases = without_header(sample_alias_file)

fn without_header(file: [u8]) -> List<Text> {
  file.utf8_lossy().lines()[1..].map(line => copy line)
}

const header = "street,town,region,postcode,first,last,side\n"
pub const alias_header = "type,alias,street,town,region\n"

// Each row and alias is a line of its file. A row that stops at its postcode has the numbers 1 to
// 200, on both sides.
pub fn register_of(rows: [Text], aliases: [Text] = []) -> Register {
  lines = rows.map(row => {
    if row.cut_last(',').1 is some("odd" | "even" | "both") { row } else { "{row},1,200,both" }
  })

  alias_file = alias_header + aliases.join("\n")
  Register.parse(header + lines.join("\n"), if aliases.is_empty() { none } else { alias_file[..] })
}

pub fn sample() -> Register { register_of(sample_rows) }

// The sample, with streets and places that look like units, and a High Street with no postcode.
pub fn wider() -> Register {
  register_of(
    sample_rows + [
      "High Street,Glossop,,SK13 8AZ,1,99,both",
      "High Street West,Glossop,,SK13 8AZ,1,99,both",
      "High Street,Ely,,,1,99,both",
      "Route 9W,Nyack,NY,10960,1,99,both",
      "Camp Street,Kangaroo Flat,VIC,3555,1,99,both",
      "Birch Avenue,100 Mile House,BC,V0K 2E0,1,99,both",
      "Patrick Street,Cork,,T12 XYAF,1,99,both",
    ]
  )
}

// A row's names, for the tests that draw them.
pub data Row { street: Text, town: Text, region: Text, postcode: Text }

pub fn row_of(street: Street) -> Row {
  Row { street: street.name, town: street.town, region: street.region, postcode: street.postcode }
}

pub fn lines_of(rows: [Row]) -> List<Text> {
  rows.map(row => "\"{row.street}\",{row.town},{row.region},{row.postcode}")
}

// As in "13 High Street, Springfield, IL, 62704 (90) [Apt 2] as Market Street".
fn Candidate.written(self) -> Text {
  parts = [@street.name, @street.town, @street.region, @street.postcode]
  "{@number.written} {parts.filter(part => not part.is_empty()).join(", ")} ({@score})"
    + (if @extra.is_empty() { "" } else { " [{@extra[..]}]" })
    + (@alias.map(alias => " as {alias.spelling}") else "")
}

// All that the caller is told: a match, a question as in "ask: …; …; 3 more", or a reason.
pub fn answer(register: Register, text: Str) -> Text {
  match judge(register, text) {
    :clear(only) => only.written()
    :contest(contest) => "ask: "
      + contest.candidates.map(each => each.written()).join("; ")
      + if contest.omitted > 0 { "; {contest.omitted} more" } else { "" }
    :unreadable(why) => why.name
    :no_such_street => "no_such_street"
    :no_such_number => "no_such_number"
  }
}

// The match, or the candidates.
pub fn offers(register: Register, text: Str) -> List<Candidate> {
  match judge(register, text) {
    :clear(only) => [only]
    :contest(contest) => contest.candidates
    else => []
  }
}

pub type Letter = u8 where 'A' <= it <= 'Z'

pub fn pick(edit rng: random.Rng, choices: [Text]) -> Text { choices[rng.below(choices.size)] }

// Between `fewest` and `most` of these words, with spaces between.
pub fn random_name(edit rng: random.Rng, words: [Text], fewest: Int, most: Int) -> Text {
  var all = List<Text>()
  for _ in 0..rng.between(fewest, most) { all.push(pick(edit rng, words)) }
  all.join(" ")
}
