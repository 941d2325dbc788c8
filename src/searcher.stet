// Runs the search for suggestions beside the screen. It can take many minutes, and keys, signals
// and saves mustn't wait for it.
import cores
import tasks
import ./plan { Plan }
import ./suggest { Proposal }

pub type Outcome = proposal(Frozen<Proposal>) | over_budget | crashed(Text)

type Job = idle | running(Plan) | done(Outcome)
pub type Desk { job: Job = :idle }

pub shared port Searcher = Desk { start, stop, outcome, running, finish }
default Searcher = Desk {}

const job_changed = tasks.Notify.new()

pub fn Desk.start(edit self, take plan: Plan) {
  @job = :running(plan)
  job_changed.wake_all()
}

pub fn Desk.stop(edit self) {
  @job = :idle
  job_changed.wake_all()
}

// Returns what the search that was started last has found, or none if it isn't over.
pub fn Desk.outcome(self) -> Outcome? {
  if @job is :done(outcome) { outcome } else { none }
}

fn Desk.running(self) -> Plan? {
  if @job is :running(plan) { plan } else { none }
}

// A search can end just as it's replaced by another, whose outcome this isn't.
fn Desk.finish(edit self, plan: Plan, take outcome: Outcome) {
  if @running() == plan { @job = :done(outcome) }
}

fn outcome_for(plan: Plan) -> Outcome {
  :proposal(Frozen.of(suggest.propose(plan) else return :over_budget))
}

// Returns none if it's canceled. A panic here mustn't end the program before it has saved.
fn search(plan: Plan) -> Outcome? {
  tasks.isolated(() => cores.compute(() => outcome_for(plan))) catch report {
    if report.reason is :canceled | :shutdown { none } else { some(:crashed("{report}")) }
  }
}

// Runs each search until it's over, stopped or replaced. This returns when its task is canceled.
pub fn serve() {
  while job_changed.wait_for_item(() => Searcher.running()) is :ok(plan) {
    found = tasks.cancel_when(
      () => search(plan),
      () => { _ = job_changed.wait_until(() => Searcher.running() != plan) },
    )
    if found is some(outcome) { Searcher.finish(plan, outcome) }
  }
}
