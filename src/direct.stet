// Works out a number that isn't in a chain. Each operation asks its operands for all the precision
// that it needs, and they always give it, so one pass meets any request.
part of real

// None of the goals may be in a chain, and so none of their operands is.
fn Reals.meet_directly(edit self, goals: [Request]) {
  for request in reverse @plan(goals) {
    operands = @operand_requests(request).map(operand => @cached_ball(operand))
    for (real, around) in @work_out(request.real, request.precision, operands) {
      @cache(Request { ..request, real }, around)
    }
  }
}

// Lists the requests that need work to meet the goals, each before its operands'.
fn Reals.plan(self, goals: [Request]) -> List<Request> {
  var planned = List<Request>(), agenda = Agenda {}
  for goal in goals { agenda.add(@worked_out_by(goal.real), goal.precision) }
  while agenda.next() is some((real, precision)) {
    request = Request { real, precision }
    if not @needs_work(request) { continue }
    planned.push(request)
    for operand in @operand_requests(request) {
      agenda.add(@worked_out_by(operand.real), operand.precision)
    }
  }

  planned
}
