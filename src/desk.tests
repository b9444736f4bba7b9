import ./register { Register }

const rows = """
  street,town,postcode,first,last,side
  Oak Lane,Ely,CB7,1,9,both
  Oak Lane,Rye,TN31,1,5,both
  """

fn Desk.submit_text(edit self, text: Str) -> Step {
  @submit(text, matching.judge(Register.parse(rows), text), 30s)
}

test "a choice completes the address that was asked about" {
  var desk = Desk.new(5)
  expect desk.submit_text("1 Oak Lane") is :asked(Question { ticket: 0, .. })
  expect desk.submit_text("9 Oak Lane") is :finished(Result { ticket: 1, outcome: :clear(_), .. })
  expect desk.submit_text("2 Oak Lane") is :asked(Question { ticket: 2, .. })

  finished = desk.answer(2, :choose(1))
  expect finished.ticket == 2 and finished.id == "2 Oak Lane"
  expect finished.outcome is :chosen(it) and it.street.town == "Rye" and it.number.written == "2"
}

test "only an open question can be answered, and a bad choice leaves it open" {
  var desk = Desk.new(5)
  _ = desk.submit_text("1 Oak Lane")
  _ = desk.submit_text("9 Oak Lane")
  expect desk.answer(each(-1, 1, 2), :skip) fails :no_open_question
  expect desk.answer(0, :choose(each(-1, 2))) fails :no_such_candidate
  expect desk.answer(0, :reject).outcome is :rejected
  expect desk.answer(0, :choose(0)) fails :no_open_question
}

test "when too many questions are open, a contest is ambiguous at once, and the rest carry on" {
  var desk = Desk.new(1)
  expect desk.submit_text("1 Oak Lane") is :asked(_)
  expect desk.submit_text("2 Oak Lane")
    is :finished(Result { outcome: :ambiguous(_, :too_many_questions), .. })
  expect desk.submit_text("9 Oak Lane") is :finished(Result { outcome: :clear(_), .. })
  expect desk.answer(0, :skip).outcome is :ambiguous(_, :skipped)
  expect desk.submit_text("3 Oak Lane") is :asked(_)
}

test "a question expires at its deadline and not before, and one that was answered never does" {
  var desk = Desk.new(5)
  verdict = matching.judge(Register.parse(rows), "1 Oak Lane")
  for deadline in [1s, 2s, 3s] { _ = desk.submit("a", verdict, deadline) }
  _ = desk.answer(0, :choose(0))

  expect desk.expire(1999ms) is none
  expect desk.expire(2s) is some(Result { ticket: 1, outcome: :ambiguous(_, :timed_out), .. })
  expect desk.expire(2s) is none
  expect desk.answer(1, :choose(0)) fails :no_open_question
  expect desk.give_up(:input_ended)?.ticket == 2
  expect desk.give_up(:input_ended) is none
}
