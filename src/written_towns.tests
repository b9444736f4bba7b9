// Addresses whose towns could be taken for others.
import ./matching { Candidate, Verdict, judge }
import ./register { Register }

const sample: [u8] = embed "../sample/register.csv"

// Each row is a street, a town, a region and a postcode.
fn register_of(rows: [Str], aliases: [Str] = []) -> Register {
  Register.parse(
    "street,town,region,postcode,first,last,side\n"
      + rows.map(row => "{row},1,200,both\n").join(""),
    "type,alias,street,town,region\n" + aliases.join("\n"),
  )
}

fn Candidate.written(self) -> Text { "{@street.name}, {@street.town} ({@score})" }

fn Register.answer(self, text: Str) -> Text {
  match judge(self, text) {
    :clear(only) => only.written()
    :contest(contest) => "ask: " + contest.candidates.map(each => each.written()).join("; ")
    :unreadable(why) => why.name
    :no_such_street => "no_such_street"
    :no_such_number => "no_such_number"
  }
}

const hartfords: List<Str> = ["Main Street,Hartford,CT,06103", "Main Street,West Hartford,CT,06107"]

test "a street's direction doesn't join the town across a comma" {
  register = register_of(hartfords)
  expect register.answer("12 Main St W, Hartford, CT") == "ask: Main Street, Hartford (70)"
  expect register.answer("12 Main St W, Hartford, CT 06103") == "ask: Main Street, Hartford (75)"
  expect register.answer(each("12 Main St, W Hartford, CT", "12 Main St West Hartford, CT"))
    == "Main Street, West Hartford (95)"
}

test "a street's kind doesn't join the town across a comma" {
  register = Register.parse(sample.utf8_lossy())
  expect register.answer("742 Evergreen Road, Ogdenville 62704") == "no_such_street"
  expect register.answer("742 Evergreen, Ogdenville 62704")
    == "ask: Evergreen Terrace, Springfield (65)"
  text = each("13 High St Springfield, IL", "13 High St, Spring field, IL")
  expect judge(register, text) is :clear(it)
    and (it.street.name[..], it.street.postcode[..], it.score) == ("High Street", "62704", 95)
}
