// Reads and saves the plan's file, without overwriting what someone else has put there.
import io
import json
import ./plan { Plan }

pub type Problem =
  | io(io.Error)
  | invalid(json.Error)
  | stray(plan.PurchaseOutsideForecast)
  | changed

pub Problem is Shown {
  fn text(self) -> LogLine {
    match self {
      :io(reason) => "{reason}"
      :invalid(reason) => "that file doesn't hold a valid plan: {reason}"
      :stray(purchase) =>
        "{purchase.title} has a purchase in {purchase.month}, outside the forecast"
      :changed => "another program has changed the plan's file"
    }
  }
}

// `known` has what the file may hold if nobody else has written it. There are two versions after a
// save that failed, since that may have replaced the file or not.
pub type PlanFile { pub readonly path: Path, known: List<Frozen<List<u8>>> }

// The plan is none if there's no such file yet.
pub fn open(path: Path) -> (PlanFile, Plan?) {
  bytes = io.read(path) catch e {
    if e.reason is :missing { return (PlanFile { path, known: [] }, none) }
    fail Problem.io(e)
  }

  saved = Plan.from_json(bytes) catch e {
    fail match e {
      json.Error(reason) => Problem.invalid(reason)
      plan.PurchaseOutsideForecast(purchase) => Problem.stray(purchase)
    }
  }

  (PlanFile { path, known: [Frozen.of(bytes)] }, saved)
}

// Fails with `changed` just when a save would. A file that has gone can be saved again.
pub fn PlanFile.check_unchanged(self) {
  claim if succeeds {
    (any io.read(path, _) returned current {
      path == @path and @known.any(version => version.value == current)
    }) or any io.read(path, _) failed e { path == @path and e.reason is :missing }
  }

  current = io.read(@path) catch e {
    if e.reason is :missing { return }
    fail Problem.io(e)
  }

  if not @known.any(version => version.value == current) { fail Problem.changed }
}

pub fn PlanFile.save(edit self, plan: Plan) {
  bytes = Frozen.of(plan.to_json().into_bytes())
  var known = copy @known
  io.update(@path, wait: 2s, contents => {
    if contents is some(current) {
      if not known.any(version => version.value == current) { fail Problem.changed }
      known.retain(version => version.value == current)
    }

    known.push_unique(bytes)
    bytes.value
  }) catch e {
    @known = known
    fail match e {
      io.Error(reason) => Problem.io(reason)
      Problem(problem) => problem
    }
  }

  @known = [bytes]
}
