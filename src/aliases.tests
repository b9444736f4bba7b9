import ./helpers { alias_header }

fn streets() -> List<Frozen<Street>> {
  rows: List<(Text, Text, Text)> = [
    ("High Street", "Springfield", "IL"),
    ("High Street", "Springfield", "MA"),
    ("High Street", "Ely", ""),
    ("Broadway", "Springfield", "IL"),
    ("Broadway", "Broadway", ""),
  ]
  rows.map(((name, town, region)) => Frozen.of(Street {
    name,
    town,
    region,
    postcode: "",
    ranges: [],
  }))
}

fn covered_by(row: Str) -> List<Int> { parse("{alias_header}{row}\n", streets())[0].positions }

test covered_by {
  "street,X,High Street,,"            => [0, 1, 2]
  "street,X,High Street,Springfield," => [0, 1]
  "street,X,High Street,,MA"          => [1]
  "street,X,Broadway,,"               => [3, 4]
  "town,X,,Springfield,"              => [0, 1, 3]
  "town,X,,Broadway,"                 => [4]
  "town,X,Broadway,Springfield,IL"    => [3]
  "region,X,,,IL"                     => [0, 3]
  "region,X,High Street,,IL"          => [0]
  " region , X , , Ely , "            => [2]
  "country,X,,,"                      => []
}

fn problem_with(row: Str) -> Problem? {
  _ = parse("{alias_header}country,USA,,,\n{row}\n", streets()) catch BadAlias(bad) {
    expect bad.line == 3
    return bad.problem
  }

  none
}

test problem_with {
  "street,9,Broadway,,"          => none
  "country,中国,,,"              => none
  "street,---,Broadway,,"        => :no_name
  "country,,,,"                  => :no_name
  "country,\u{200b}\u{1},,,"     => :no_name
  "street,X,,Ely,"               => :no_street
  "town,X,Broadway,,IL"          => :no_town
  "region,X,Broadway,,"          => :no_place
  "country,X,Broadway,,"         => :has_cells
  "country,X,,Ely,"              => :has_cells
  "country,X,,,IL"               => :has_cells
  "street,X,High St,,"           => :covers_none
  "street,X,Ely,,"               => :covers_none
  "town,X,,Ely,IL"               => :covers_none
  "region,X,,,il"                => :covers_none
  "town,X,,Rye,\ncounty,X,,Ely," => :covers_none
}

test "a repeated row counts from its first line" {
  groups = parse("{alias_header}town,A,,Ely,\ntown,B,,Ely,\n\ntown,A,,Ely,\n", streets())
  expect groups.map(group => group.lines) == [Map<Text, Int>.of_pairs([("A", 2), ("B", 3)])]
}

test "a cell that names another alias covers nothing" {
  expect parse(
    "{alias_header}town,Isle,,Ely,\nstreet,X,High Street,Isle,\n",
    streets(),
  ) fails BadAlias { line: 3, problem: :covers_none }
}

test "the columns are read as the register's are" {
  groups =
    parse("\u{feff}town, alias ,note,type,street\r\nEly,\"Ely, Isle of\",,town,\r\n", streets())
  expect groups[0].lines.keys() == ["Ely, Isle of"]
}

test "a file needs its header, even with no rows" {
  expect parse(alias_header, streets()).is_empty()
  expect parse(
    each("", "Export failed\n", "country,USA,,,\n", "type,alias,street\n"),
    streets(),
  ) fails BadAlias { line: 1, problem: :no_header }
}
