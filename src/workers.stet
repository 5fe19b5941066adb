// Works out the answers to calls, on other cores than the one that talks to clients.
import cores
import tasks
import ./calls { Call, Report }
import ./plan
import ./session { Session }

const max_workers = 4
const call_limits: tasks.Limits = tasks.Limits { cpu: :total(10s) }

// Works on one connection's calls, several at a time, until it's canceled. If a worker is stopped,
// as it may be when memory runs out, so is the connection. `tasks.workers` would carry on, and the
// client would wait forever for that worker's call.
pub fn run(limits: tasks.Limits = call_limits) {
  tasks.each_index(max_workers, _ => {
    while session.changed().wait_for_item(() => start_next()) is :ok(call) { answer(call, limits) }
  })
}

fn answer(call: Call, limits: tasks.Limits) {
  // The call gets a report, and it's the report of the work on that very call.
  claim Session.finish called
  claim before Session.finish(_, id, told) { id == call.id and work_on(call: call) returned told }

  report = tasks.cancel_when(() => work_on(call, limits), () => wait_for_end(call.id))
  session.change(state => state.finish(call.id, report))
}

fn start_next() -> Call? {
  // Every change wakes this task again, so it mustn't make one when there's nothing to start.
  if not session.check_calls(all => all.has_waiting()) { return none }
  session.change(state => state.start_next())
}

// This stops the work on a call that has been replaced, which frees the worker for its successor.
fn wait_for_end(id: Int) {
  _ = session.changed()
    .wait_until(forever, () => not session.check_calls(all => all.is_unfinished(id)))
}

fn work_on(call: Call, limits: tasks.Limits) -> Report {
  claim if result is :finished(answered) {
    answered == plan.answer(call.picture.detail, call.request.shape, call.picture.subjects)
  }

  outcome = tasks.isolated(limits: limits, () => {
    cores.compute(() => plan.answer(call.picture.detail, call.request.shape, call.picture.subjects))
  }) catch stop {
    return :stopped(match stop.reason {
      :cpu => :too_slow
      :panic => :internal_error
      :memory | :canceled | :shutdown => :server_busy
    })
  }

  :finished(outcome else return :stopped(:server_busy))
}
