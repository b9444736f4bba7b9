// The other names that customers use for streets and places, which are read from CSV at the start.
import csv
import unicode
import ./register { Street }
import ./words

pub type Kind = street | town | region | country

// The cells that say which rows an alias covers. An empty one fits any row.
pub data Scope { street: Text, town: Text, region: Text }

pub fn Scope.covers(self, street: Street) -> Bool {
  (@street.is_empty() or @street == street.name)
    and (@town.is_empty() or @town == street.town)
    and (@region.is_empty() or @region == street.region)
}

// The aliases that have the same type and cells. They share one list of the streets that they
// cover, so that many aliases for many streets don't take the product of the two.
pub data Group {
  kind: Kind,
  scope: Scope,
  positions: Frozen<List<Int>>,   // in the register
  lines: Map<Text, Int> = Map(),  // each alias as it's spelled, and the first line that has it
}

data Row { kind: Kind, alias: Text, street: Text, town: Text, region: Text = "" }
Row is csv.Csv { kind as "type" }

pub data BadAlias { line: Int, problem: Problem }

pub table Problem | message: Literal {
  no_header       | "the header needs the columns type, alias, street and town"
  no_name         | "the alias has no letter or digit"
  no_street       | "a street alias needs a street"
  no_town         | "a town alias needs a town"
  no_place        | "a region alias needs a town or a region"
  has_cells       | "a country can't have a street, a town or a region"
  covers_none     | "no row of the register has that street, town and region, spelled that way"
}

pub BadAlias is Shown {
  fn text(self) -> LogLine { "line {@line} of the aliases: {@problem.message}" }
}

// The csv package's own messages don't say which of the two files they're about.
pub data BadCsv { line: Int, detail: Text }

pub BadCsv is Shown {
  fn text(self) -> LogLine { "line {@line} of the aliases: {@detail}" }
}

fn Row.scope(self) -> Scope { Scope { street: @street, town: @town, region: @region } }

fn Row.problem(self) -> Problem? {
  letters = words.of(@alias).join("").char_list()
  if not letters.any(c => unicode.is_letter(c) or unicode.is_digit(c)) { return :no_name }
  match @kind {
    :street if @street.is_empty() => :no_street
    :town if @town.is_empty() => :no_town
    :region if @town.is_empty() and @region.is_empty() => :no_place
    :country if [@street, @town, @region].any(cell => not cell.is_empty()) => :has_cells
    else => none
  }
}

// Each of the group's positions is that of a street that has the group's cells.
pub spec fn Group.is_within(self, streets: [Frozen<Street>]) -> Bool {
  every position in @positions {
    0 <= position < streets.size and @scope.covers(streets[position])
  }
}

pub fn parse(text: Str, streets: [Frozen<Street>]) -> List<Group> {
  claim if succeeds {
    every group in result { group.is_within(streets) }
  }

  read_groups(text, streets) catch e {
    match e {
      BadAlias(bad) => fail bad
      csv.ParseError(bad) => fail BadCsv { line: bad.line, detail: "{bad.kind.message()}" }
      csv.RecordError(bad) => fail BadCsv { line: bad.line, detail: "{bad}" }
    }
  }
}

fn read_groups(text: Str, streets: [Frozen<Street>]) -> List<Group> {
  claim if succeeds {
    every group in result { group.is_within(streets) }
  }

  var reader = csv.named_reader(text, ',')
  if not ["type", "alias", "street", "town"].all(
    it => reader.names.any(name => name.trim() == it)
  ) {
    fail BadAlias { line: 1, problem: :no_header }
  }

  options = csv.RecordOptions { allow_missing: ["region"], trim_cells: true }
  by_cell = positions_by_cell(streets)
  var groups = Map<(Kind, Scope), Group>()
  while reader.next() {
    invariant every _, group in groups { group.is_within(streets) }

    row = reader.decode<Row>(options)
    if row.problem() is some(problem) { fail BadAlias { line: reader.line, problem } }
    scope = row.scope()
    edit group = groups.get_or_insert_by((row.kind, scope), () => {
      Group { kind: row.kind, scope, positions: Frozen.of(covered(scope, streets, by_cell)) }
    })

    if group.positions.is_empty() and row.kind is not :country {
      fail BadAlias { line: reader.line, problem: :covers_none }
    }

    if not group.lines.has(row.alias) { group.lines[row.alias] = reader.line }
  }

  groups.values()
}

// The streets that have each text as their name, town or region.
fn positions_by_cell(streets: [Frozen<Street>]) -> Map<Text, List<Int>> {
  var by_cell = Map<Text, List<Int>>()
  for position, street in streets {
    for cell in [street.name[..], street.town[..], street.region[..]] {
      edit positions = by_cell.get_or_insert(cell, [])
      if positions.last() != position { positions.push(position) }
    }
  }

  by_cell
}

// Only the streets that have the rarest of the filled cells need to be tried.
fn covered(scope: Scope, streets: [Frozen<Street>], by_cell: Map<Text, List<Int>>) -> List<Int> {
  claim every position in result {
    0 <= position < streets.size and scope.covers(streets[position])
  }

  filled = [scope.street, scope.town, scope.region].filter(cell => not cell.is_empty())
  rarest = filled.min_by(cell => by_cell.get(cell)?.size else 0) else return []
  positions = by_cell.get(rarest) else return []
  positions.filter(position => scope.covers(streets[position]))
}
