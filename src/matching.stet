// Decides what an address matches in the register.
import ./house_numbers { HouseNumber }
import ./register { Register, Street }

pub data Candidate { number: HouseNumber, street: Frozen<Street> }

pub type Mismatch = no_house_number | no_such_street | no_such_number

pub type Verdict = clear(Candidate) | contest(List<Candidate>) | no_match(Mismatch)

pub fn judge(register: Register, text: Str) -> Verdict {
  (word, name) = text.cut(' ')
  number = HouseNumber.read(word) else return :no_match(:no_house_number)
  named = register.streets.filter(street => street.name == name)
  match named.filter(street => street.has(number.value)) {
    [] => :no_match(if named.is_empty() { :no_such_street } else { :no_such_number })
    [street] => :clear(Candidate { number, street })
    fitting => :contest(fitting.map(street => Candidate { number, street }))
  }
}
