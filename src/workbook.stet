// A plan together with its forecasts and its earlier versions.
import ./forecast { Forecast, Totals }
import ./plan { Plan, Title }

data Step { plan_before: Frozen<Plan>, description: Text }

pub type Workbook {
  pub readonly plan: Plan,
  // One for each title.
  pub readonly forecasts: List<Frozen<Forecast>>,
  // This goes up at every change, including an undo.
  pub readonly revision: Int = 0,
  history: List<Frozen<Step>> = [],
}

pub fn Workbook.new(take plan: Plan) -> Workbook {
  forecasts = plan.titles.map(title => Frozen.of(forecast.project(plan.settings, title.value)))
  Workbook { plan, forecasts }
}

pub fn Workbook.totals(self) -> Totals {
  var totals = Totals {}
  for projected in @forecasts { totals = totals.plus(projected.totals) }
  totals
}

// Replaces the plan as part of the latest change, so that one undo takes back both.
pub fn Workbook.amend(edit self, take plan: Plan) {
  @forecasts = List.filled_by(plan.titles.size, at => {
    is_unchanged = plan.settings == @plan.settings
      and at < @plan.titles.size
      and plan.titles[at] == @plan.titles[at]
    if is_unchanged {
      @forecasts[at]
    } else {
      Frozen.of(forecast.project(plan.settings, plan.titles[at].value))
    }
  })

  @plan = plan
  @revision += 1
}

// `description` finishes the sentence "Undid …".
pub fn Workbook.change(edit self, description: Str, take plan: Plan) {
  @history.push(Frozen.of(Step { plan_before: Frozen.of(@plan), description }))
  @amend(plan)
}

// Takes back the latest change that made a difference, and returns its description.
pub fn Workbook.undo(edit self) -> Text? {
  loop {
    step = try @history.pop()
    if step.plan_before.value != @plan {
      @amend(step.plan_before.value)
      return step.description
    }
  }
}
