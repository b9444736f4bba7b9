// Decides what an address matches in the register.
import ./addresses { Reading, Unreadable }
import ./house_numbers { HouseNumber }
import ./register { Register, Street }
import ./words

pub data Candidate { extra: Text, number: HouseNumber, street: Frozen<Street> }

pub type Mismatch = unreadable(Unreadable) | no_such_street | no_such_number

pub type Verdict = clear(Candidate) | contest(List<Candidate>) | no_match(Mismatch)

fn is_named_by(street: Street, reading: Reading) -> Bool {
  reading.street == words.of(street.name)
    and (reading.town.is_empty() or reading.town == words.of(street.town))
    and (reading.postcode.is_empty() or reading.postcode == words.of(street.postcode))
}

pub fn judge(register: Register, text: Str) -> Verdict {
  parts = addresses.split(text) catch why { return :no_match(:unreadable(why)) }
  named = register.streets.filter_map(street => {
    reading = try parts.readings.first_where(reading => is_named_by(street, reading))
    Candidate { extra: parts.extra, number: reading.number, street }
  })

  match named.filter(candidate => candidate.street.has(candidate.number.value)) {
    [] => :no_match(if named.is_empty() { :no_such_street } else { :no_such_number })
    [only] => :clear(only)
    fitting => :contest(fitting)
  }
}
