fn Board.run_next(edit self) {
  job = @next_job() else panic("there's work to do")
  @finish(job.request.expression, job.run(100))
}

test "there's a job only while the screen needs more than is settled" {
  var board = Board()
  expect board.next_job() is none
  board.ask(Request { expression: "pi", places: 10 })
  board.run_next()
  expect board.next_job() is none
  board.ask(Request { expression: "pi", places: 11 })
  expect board.next_job()?.so_far is not none
  board.ask(Request { expression: "1/0", places: 11 })
  board.run_next()
  expect board.next_job() is none and board.outcome_of("1/0") is :refused(_)
}

test "a late result isn't shown for another expression" {
  var board = Board()
  board.ask(Request { expression: "pi", places: 10 })
  job = board.next_job() else panic("there's work to do")
  board.ask(Request { expression: "e", places: 10 })
  expect not board.wants(job.request)
  board.finish("pi", job.run(100))
  expect board.outcome_of("e") is :pending and board.outcome_of("pi") is :pending
}

table Question | text: Str | digits: Str {
  pi           | "pi"      | "3.1415926535..."
  seventh      | "1/7"     | "0.1428571428..."
}

type Questions = List<(Question, u8)> where it.size <= 5

test "the screen and the worker can act in any order" (questions: Questions) with Desk = Board() {
  simulate(
    only: [],
    () => tasks.cancel_when(
      () => {
        for (question, pause) in questions {
          Desk.ask(Request { expression: question.text, places: 10 + Int(pause) })
          if pause % 2 == 0 { _ = tasks.sleep(1ms * pause) }
          if Desk.outcome_of(question.text) is :answered(so_far) {
            expect so_far.value.answer.text(10) == question.digits
          }
        }

        expect progressed.wait_until(() => Desk.next_job() is none)
      },
      () => work(100),
    ),
  )
}
