fn parts_of(text: Str) -> Text {
  name = StreetName.of(words.of(text))
  "{name.direction}|{name.base.letters}|{name.kind}"
}

test parts_of {
  "N. Main St."       => "north|main|st"
  "Main Street N.W."  => "northwest|main|st"
  "Main Street NW"    => "northwest|main|st"
  "North Street"      => "|north|st"
  "Saint John's Rd"   => "|stjohns|road"
  "St Johns Road"     => "|stjohns|road"
  "Dr King Dr"        => "|driveking|drive"
  "Doctor King Drive" => "|driveking|drive"
  "W 5th Ave"         => "west|5|avenue"
  "West Fifth Avenue" => "west|5|avenue"
  "Broadway"          => "|broadway|"
  "Crescent"          => "|crescent|"
}

test "separate numbers don't run together" {
  expect Name.of(words.of("1/2 5th")) != Name.of(words.of("125th"))
}

fn typos_between(a: Str, b: Str) -> Int? {
  Name.of(words.of(a)).typos_from(Name.of(words.of(b)), 2)
}

test typos_between {
  "Mt Hop", "Mount Hope"    => 1
  "Mount Hop", "Mt Hope"    => 1
  "Mt Prk", "Mount Park"    => 1
  "Mont Hope", "Mount Hope" => 1
  "Mt Hope", "Mont Hope"    => none
  "Mont Hope", "Mt Hope"    => none
  "Block A B", "Block B A"  => none
  "Blok 5", "Block Fifth"   => 1
}
