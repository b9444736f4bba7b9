const header = "street,town,postcode,first,last,side\n"

test "rows for the same street and postcode are joined, and a gap between them stays a gap" {
  register = Register.parse("{header}Oak Lane,Ely,CB7,1,5,odd\n Oak Lane , Ely,CB7,11,12,both\n")
  expect register.entries.size == 1
  expect List.filled_by(20, i => i).filter(n => register.entries[0].street.has_house(n))
    == [1, 3, 5, 11, 12]
}

fn problem_with(row: Str) -> Problem? {
  _ = Register.parse("{header}Oak Lane,Ely,CB7,1,5,odd\n{row}\n") catch BadRow(bad) {
    expect bad.line == 3
    return bad.problem
  }

  none
}

test problem_with {
  "Elm Road,Ely,,0,0,even"    => none
  " ,Ely,CB7,1,5,odd"         => :no_street
  "Elm Road,,CB7,1,5,odd"     => :no_town
  "Elm Road,Ely,CB7,-1,5,odd" => :negative
  "Elm Road,Ely,CB7,7,5,odd"  => :backward
  "Elm Road,Ely,CB7,2,5,odd"  => :wrong_side
  "Elm Road,Ely,CB7,2,5,even" => :wrong_side
}

test "a side that isn't known is refused" {
  expect Register.parse("{header}Elm Road,Ely,CB7,1,5,left\n") fails csv.RecordError { line: 2, .. }
}
