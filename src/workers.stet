// The long computations, which run on other cores than the one that talks to clients.
import cores
import runtime
import tasks
import server/config
import server/slots
import ./calls { Call, Report }
import ./detail
import ./grid { Grid }
import ./picture { Picture }
import ./plan
import ./protocol { Refusal, Upload }
import ./session { Session }

const max_workers = 4
const call_limits: tasks.Limits = tasks.Limits { cpu: :total(10s) }

// An analysis has four bytes for each cell, and freezing it makes a copy.
pub fn has_memory_for(cells: Size) -> Bool {
  config.has_memory_for_growth(8 * cells) and not would_crowd_connections(cells)
}

// The room for growth leaves out what connections hold, such as input that was sent ahead. The
// runtime starts to stop them when all the memory in use nears seven eighths of its limit.
fn would_crowd_connections(bytes: Size) -> Bool {
  runtime.read(:memory_limit) is some(limit)
    and runtime.read(:memory) is some(in_use)
    and in_use + bytes > limit / 5 * 4
}

// How many cells the whole server analyzes at a time, though a larger picture may go alone.
// Otherwise uploads that arrive together could each find enough memory free, and then run out of it
// between them. Their analyses come to about 3% of the memory at most.
fn max_cells_at_once() -> Size {
  limit = runtime.read(:memory_limit) else return detail.max_cells
  min(limit / 128, detail.max_cells)
}

pub fn analyze(upload: Upload, grid: Grid) -> Frozen<Picture> fails Refusal {
  claim if succeeds {
    result.is_from(upload)
      and identical(result.detail.value, detail.analyze(upload.size, grid.cells()))
  }

  cells = upload.size.area()
  slots.run_when_free_by_size("analysis", cells, max_cells_at_once(), 30s, () => {
    if not has_memory_for(cells) { fail Refusal.server_busy }
    analyzed = tasks.isolated(
      () => cores.compute(() => Frozen.of(Picture(upload, grid.joined())))
    ) catch tasks.StopReport(stop) {
      fail if stop.reason is :panic { Refusal.internal_error } else { Refusal.server_busy }
    }

    // Grids may have arrived meanwhile, and a session panics if it grows with 75% of memory in use.
    if not config.has_memory_for_growth() { fail Refusal.server_busy }
    analyzed else fail Refusal.server_busy
  }) else fail Refusal.server_busy
}

// Works on one connection's calls, several at a time, until it's canceled. If a worker is stopped,
// as it may be when memory runs out, so is the connection. `tasks.workers` would carry on, and the
// client would wait forever for that worker's call.
pub fn run(limits: tasks.Limits = call_limits) {
  tasks.each_index(max_workers, _ => {
    while session.changed().wait_for_item(() => start_next()) is :ok(call) { answer(call, limits) }
  })
}

fn answer(call: Call, limits: tasks.Limits) {
  // The call gets a report, and it's the report of the work on that very call.
  claim Session.finish called
  claim before Session.finish(_, id, told) { id == call.id and work_on(call: call) returned told }

  report = tasks.cancel_when(() => work_on(call, limits), () => wait_for_end(call.id))
  session.change(state => state.finish(call.id, report))
}

fn start_next() -> Call? {
  // Every change wakes this task again, so it mustn't make one when there's nothing to start.
  if not session.check_calls(all => all.has_waiting()) { return none }
  session.change(state => state.start_next())
}

// This stops the work on a call that has been replaced, which frees the worker for its successor.
fn wait_for_end(id: Int) {
  _ = session.changed()
    .wait_until(forever, () => not session.check_calls(all => all.is_unfinished(id)))
}

fn work_on(call: Call, limits: tasks.Limits) -> Report {
  claim if result is :finished(answered) {
    answered == plan.answer(call.picture.detail, call.request.shape, call.picture.subjects)
  }

  outcome = tasks.isolated(limits: limits, () => {
    cores.compute(() => plan.answer(call.picture.detail, call.request.shape, call.picture.subjects))
  }) catch stop {
    return :stopped(match stop.reason {
      :cpu => :too_slow
      :panic => :internal_error
      :memory | :canceled | :shutdown => :server_busy
    })
  }

  :finished(outcome else return :stopped(:server_busy))
}
