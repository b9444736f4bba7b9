import ./helpers { answer, register_of }

const header = "street,town,postcode,first,last,side\n"

test "rows for the same street and postcode are joined, and a gap between them stays a gap" {
  register = Register.parse("{header}Oak Lane,Ely,CB7,1,5,odd\n Oak Lane , Ely,CB7,11,12,both\n")
  expect register.entries.size == 1
  expect List.filled_by(20, i => i).filter(n => register.entries[0].street.has_house(n))
    == [1, 3, 5, 11, 12]
}

test "rows that spell a street differently are different streets" {
  register = register_of(["Mill Lane,Ely,,CB7", "MILL LN,Ely,,CB7"])
  expect answer(register, "12 Mill Lane, Ely CB7")
    == "ask: 12 Mill Lane, Ely, CB7 (100); 12 MILL LN, Ely, CB7 (100)"
}

test "an unknown column is ignored, even if it has the region" {
  register =
    Register.parse("street,town,state,postcode,first,last,side\nOak Lane,Ely,NV,89301,1,9,odd\n")
  expect answer(register, "3 Oak Lane, Ely") == "3 Oak Lane, Ely, 89301 (95)"
  expect answer(register, "3 Oak Lane, Ely, NV") == "no_such_street"
}

fn problem_with(row: Str) -> Problem? {
  _ = Register.parse("{header}Oak Lane,Ely,CB7,1,5,odd\n{row}\n") catch BadRow(bad) {
    expect bad.line == 3
    return bad.problem
  }

  none
}

test problem_with {
  "Elm Road,Ely,,0,0,even"    => none
  " ,Ely,CB7,1,5,odd"         => :no_street
  "Elm Road,,CB7,1,5,odd"     => :no_town
  "Elm Road,Ely,CB7,-1,5,odd" => :negative
  "Elm Road,Ely,CB7,7,5,odd"  => :backward
  "Elm Road,Ely,CB7,2,5,odd"  => :wrong_side
  "Elm Road,Ely,CB7,2,5,even" => :wrong_side
}

test "a side that isn't known is refused" {
  expect Register.parse("{header}Elm Road,Ely,CB7,1,5,left\n") fails csv.RecordError { line: 2, .. }
}
