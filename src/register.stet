// The street register, which is read from CSV once and never changes.
import csv
import ./house_numbers { Range, Side }

// The part of a street that has one postcode.
pub data Street { name: Text, town: Text, region: Text, postcode: Text, ranges: List<Range> }

pub fn Street.has(self, number: Int) -> Bool { @ranges.any(range => range.has(number)) }

pub type Register { pub readonly streets: List<Frozen<Street>> }

data Row is csv.Csv {
  street: Text,
  town: Text,
  region: Text = "",
  postcode: Text,
  first: Int,
  last: Int,
  side: Side,
}

pub data BadRow { line: Int, problem: Problem }

pub table Problem | message: Literal {
  no_street       | "the street has no name"
  no_town         | "the town has no name"
  negative        | "a house number can't be negative"
  backward        | "first is greater than last"
  wrong_side      | "first and last have to be on the row's side of the street"
}

pub BadRow is Shown {
  fn text(self) -> LogLine { "line {@line} of the register: {@problem.message}" }
}

fn Row.range(self) -> Range { Range { first: @first, last: @last, side: @side } }

fn Row.problem(self) -> Problem? {
  if @street.is_blank() { return :no_street }
  if @town.is_blank() { return :no_town }
  if @first < 0 { return :negative }
  if @first > @last { return :backward }
  if not @range().has(@first) or not @range().has(@last) { return :wrong_side }
  none
}

// Rows that differ only in their ranges become one Street, so a street never competes with itself.
pub fn Register.parse(text: Str) -> Register {
  options = csv.RecordOptions { allow_missing: ["region"], trim_cells: true }
  var reader = csv.named_reader(text, ',')
  var streets = Map<(Text, Text, Text, Text), Street>()
  while reader.next() {
    row = reader.decode<Row>(options)
    if row.problem() is some(problem) { fail BadRow { line: reader.line, problem } }
    Row { street: name, town, region, postcode, .. } = row
    edit street = streets.get_or_insert((name, town, region, postcode), Street {
      name,
      town,
      region,
      postcode,
      ranges: [],
    })

    street.ranges.push(row.range())
  }

  Register { streets: streets.map((_, street) => Frozen.of(street)) }
}
