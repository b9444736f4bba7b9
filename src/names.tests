fn parts_of(text: Str) -> Text {
  name = StreetName.of(words.of(text))
  "{name.direction}|{name.base.letters}|{name.kind}"
}

test parts_of {
  "N. Main St."       => "north|main|st"
  "Main Street N.W."  => "northwest|main|st"
  "Main Street NW"    => "northwest|main|st"
  "North Street"      => "|north|st"
  "Saint John's Rd"   => "|stjohns|road"
  "St Johns Road"     => "|stjohns|road"
  "Dr King Dr"        => "|driveking|drive"
  "Doctor King Drive" => "|driveking|drive"
  "W 5th Ave"         => "west|5|avenue"
  "West Fifth Avenue" => "west|5|avenue"
  "Broadway"          => "|broadway|"
  "Crescent"          => "|crescent|"
}

test "separate numbers don't run together" {
  expect Name.of(words.of("1/2 5th")) != Name.of(words.of("125th"))
}
