// A plan together with its forecasts and its earlier versions.
import ./forecast { Forecast, Totals }
import ./plan { Plan, Title }

data Step { plan_before: Frozen<Plan>, description: Text }

pub type Workbook {
  pub readonly plan: Plan,
  // One for each title.
  pub readonly forecasts: List<Frozen<Forecast>>,
  // This goes up at every change, including an undo.
  pub readonly revision: Int = 0,
  history: List<Frozen<Step>> = [],
}
  // The forecasts are never stale.
  claim @forecasts.size == @plan.titles.size and every at, title in @plan.titles {
    @forecasts[at].value == forecast.project(@plan.settings, title.value)
  }

  // The plan never changes without a new revision, which is what has it saved.
  claim every method {
    @revision > old @revision or (@revision == old @revision and identical(@plan, old @plan))
  }

pub fn Workbook.new(take plan: Plan) -> Workbook {
  claim result.plan == plan

  forecasts = plan.titles.map(title => Frozen.of(forecast.project(plan.settings, title.value)))
  Workbook { plan, forecasts }
}

pub fn Workbook.totals(self) -> Totals {
  // No title's readers are left out.
  claim result.waits.readers == @forecasts.sum(projected => projected.totals.waits.readers)
  claim result.waits.still_waiting
    == @forecasts.sum(projected => projected.totals.waits.still_waiting)

  var totals = Totals {}
  for projected in @forecasts { totals = totals.plus(projected.totals) }
  totals
}

// Replaces the plan as part of the latest change, so that one undo takes back both.
pub fn Workbook.amend(edit self, take plan: Plan) {
  claim @plan == old plan

  var forecasts = List<Frozen<Forecast>>()
  for at in 0..plan.titles.size {
    invariant plan.settings == (old plan).settings and plan.titles.size == (old plan).titles.size
    invariant every other, title in plan.titles { title == (old plan).titles[other] }
    invariant forecasts.size == at and every done in 0..at {
      forecasts[done].value == forecast.project(plan.settings, plan.titles[done].value)
    }

    is_unchanged = plan.settings == @plan.settings
      and at < @plan.titles.size
      and plan.titles[at] == @plan.titles[at]
    if is_unchanged {
      // Equal titles can list their months in different orders, so keep the one that was projected.
      plan.titles[at] = @plan.titles[at]
      forecasts.push(@forecasts[at])
    } else {
      forecasts.push(Frozen.of(forecast.project(plan.settings, plan.titles[at].value)))
    }
  }

  @forecasts = forecasts
  @plan = plan
  @revision += 1
}

// `description` finishes the sentence "Undid …".
pub fn Workbook.change(edit self, description: Str, take plan: Plan) {
  claim @plan == plan

  @history.push(Frozen.of(Step { plan_before: Frozen.of(@plan), description }))
  @amend(plan)
}

// Takes back the latest change that made a difference, and returns its description.
pub fn Workbook.undo(edit self) -> Text? {
  loop {
    step = try @history.pop()
    if step.plan_before.value != @plan {
      @amend(step.plan_before.value)
      return step.description
    }
  }
}
