// Audits a valley and words the report as the command does, for tests that don't need to run it.
import ./audit { Audit }
import ./channel_list
import ./pages { Page }
import ./planner { Plan }
import ./report { Report }
import ./samples
import ./signal { Formula }
import ./valley { Valley }

pub data Checked { network: Valley, formula: Formula, findings: Audit }

// A plan, and the audit of the network that it leaves.
pub data Planned { plan: Plan, after: Audit }

pub fn check(files: [Text], formula: Formula = signal.free_space) -> Checked {
  network = samples.valley_of(files)
  findings = audit.run(network, formula)
  Checked { network, formula, findings }
}

// The list is given as it would be to `--plan`.
pub fn Checked.plan(self, list: Str) -> Planned {
  plan = planner.plan(@network, @findings, channel_list.parse(list), @formula)
  after = audit.run(plan.retuned, @formula)
  Planned { plan, after }
}

fn Checked.report(self, shows_all: Bool, page_for: Str?, plan: Plan?) -> Report {
  roof = page_for.map(name => @network.find_roof(name) else panic("a known roof"))
  page = Page(roof, @network, @findings, plan, @formula)
  Report { network: @network, findings: @findings, formula: @formula, page, shows_all }
}

pub fn Checked.text(self, shows_all: Bool = false, page_for: Str? = none) -> Text {
  @report(shows_all, page_for, none).text()
}

pub fn Checked.plan_text(self, planned: Planned, page_for: Str? = none) -> Text {
  @report(false, page_for, planned.plan).plan_text(planned.plan, planned.after)
}
