// Works on the answer in the background, so that the screen stays alive during a long stride, and
// work that's no longer wanted can be dropped.
import cores
import tasks
import ./answer { Answer }
import ./effort { Places }
import ./quantities
import ./real { Reals }
import ./refusals { Refusal }

pub const requested = tasks.Notify.new()
pub const progressed = tasks.Notify.new()

// What the screen needs: an expression, to this many places.
pub data Request { expression: Text, places: Places }

// An answer so far, and the numbers that its next stride will go on from.
pub type Progress { reals: Reals, pub readonly answer: Answer }

pub type Outcome = pending | refused(Refusal) | answered(Frozen<Progress>)

pub data Job { request: Request, so_far: Frozen<Progress>? }

pub type Board { request: Request? = none, outcome: Outcome = :pending }

pub shared port Desk = Board { ask, outcome_of, next_job, wants, finish }

pub fn Board.new() -> Board { Board {} }

pub fn Board.ask(edit self, request: Request) {
  if @request == request { return }
  if not @is_about(request.expression) { @outcome = :pending }
  @request = request
  requested.wake_all()
}

fn Board.is_about(self, expression: Str) -> Bool {
  @request is some(request) and request.expression == expression
}

pub fn Board.outcome_of(self, expression: Str) -> Outcome {
  if @is_about(expression) { @outcome } else { :pending }
}

pub fn Board.next_job(self) -> Job? {
  request = try @request
  match @outcome {
    :pending => Job { request, so_far: none }
    :answered(so_far) if so_far.value.answer.needs_work(request.places) => Job { request, so_far }
    :answered(_) | :refused(_) => none
  }
}

// A job is dropped for a new expression, or if the user has come most of the way back from it.
pub fn Board.wants(self, job: Request) -> Bool {
  @request is some(request)
    and request.expression == job.expression
    and request.places >= job.places / 2
}

pub fn Board.finish(edit self, expression: Str, take outcome: Outcome) {
  if not @is_about(expression) { return }
  @outcome = outcome
  progressed.wake_all()
}

fn Progress.new(expression: Str, effort: Places) -> Progress {
  var reals = Reals(effort)
  quantity = quantities.evaluate(edit reals, quantities.parse(expression))
  answer = Answer(edit reals, quantity)
  Progress { reals, answer }
}

// This works on a copy, so a job that's dropped leaves the answer as it was.
pub fn Job.run(self, effort: Places) -> Outcome {
  var progress = match @so_far {
    some(so_far) => copy so_far.value
    none => Progress(@request.expression, effort) catch refusal { return :refused(refusal) }
  }

  progress.answer.reach(edit progress.reals, @request.places)
  :answered(Frozen.of(progress))
}

// Runs until it's canceled.
pub fn work(effort: Places) {
  while requested.wait_for_item(() => Desk.next_job()) is :ok(job) {
    finished = tasks.cancel_when(
      () => cores.compute(() => job.run(effort)),
      () => { _ = requested.wait_until(() => not Desk.wants(job.request)) },
    )
    if finished is some(outcome) { Desk.finish(job.request.expression, outcome) }
    if tasks.is_canceled() { return }
  }
}
