// Works on the answer in the background, so that the screen stays alive during a long stride, and
// work that's no longer wanted can be dropped.
import cores
import tasks
import ./answer { Answer }
import ./effort { Places }
import ./refusals { Refusal }

pub const requested = tasks.Notify.new()
pub const progressed = tasks.Notify.new()

// What the screen needs: an expression, to this many places.
pub data Request { expression: Text, places: Places }

pub type Outcome = pending | refused(Refusal) | answered(Frozen<Answer>)

pub data Job { request: Request, so_far: Frozen<Answer>? }

pub type Board { request: Request? = none, outcome: Outcome = :pending }

pub shared port Desk = Board { ask, outcome_of, next_job, wants, finish }

pub fn Board.new() -> Board { Board {} }

pub fn Board.ask(edit self, request: Request) {
  if @request == request { return }
  if not @is_about(request.expression) { @outcome = :pending }
  @request = request
  requested.wake_all()
}

fn Board.is_about(self, expression: Str) -> Bool {
  @request is some(request) and request.expression == expression
}

pub fn Board.outcome_of(self, expression: Str) -> Outcome {
  if @is_about(expression) { @outcome } else { :pending }
}

pub fn Board.next_job(self) -> Job? {
  request = try @request
  match @outcome {
    :pending => Job { request, so_far: none }
    :answered(answer) if answer.value.needs_work(request.places) => Job { request, so_far: answer }
    :answered(_) | :refused(_) => none
  }
}

// A job is dropped for a new expression, or if the user has come most of the way back from it.
pub fn Board.wants(self, job: Request) -> Bool {
  @request is some(request)
    and request.expression == job.expression
    and request.places >= job.places / 2
}

pub fn Board.finish(edit self, expression: Str, take outcome: Outcome) {
  if not @is_about(expression) { return }
  @outcome = outcome
  progressed.wake_all()
}

// This works on a copy, so a job that's dropped leaves the answer as it was.
pub fn Job.run(self, effort: Places) -> Outcome {
  var answer = match @so_far {
    some(so_far) => copy so_far.value
    none => Answer(@request.expression, effort) catch refusal { return :refused(refusal) }
  }

  answer.reach(@request.places)
  :answered(Frozen.of(answer))
}

// Runs until it's canceled.
pub fn work(effort: Places) {
  while requested.wait_for_item(() => Desk.next_job()) is :ok(job) {
    finished = tasks.cancel_when(
      () => cores.compute(() => job.run(effort)),
      () => { _ = requested.wait_until(() => not Desk.wants(job.request)) },
    )
    if finished is some(outcome) { Desk.finish(job.request.expression, outcome) }
    if tasks.is_canceled() { return }
  }
}
