// Reads a project's folder, and prints the designs that are worth building.
import cli
import io
import system
import ./catalog { Battery }
import ./diary
import ./input { Invalid }
import ./profile
import ./report
import ./search { Project, Proposal, Study }
import ./seasons
import ./site
import ./units { Euros, Price }

// Chooses the intake, pipes, nozzles and battery for a mountain hut's water turbine.
data Options {
  // holds hut.json, flows.csv, profile.csv, pipes.csv, nozzles.csv and any batteries.csv
  folder: cli.File,
  budget: Budget?,        // list only the designs that cost no more than this
  design: DesignNumber?,  // show this design from the list, and not the most dependable
  days: Bool,             // print the design's days as CSV, in place of the report
}

data Budget { limit: Price }

Budget is Shown {
  fn text(self) -> Text { "{@limit}" }
}

Budget is FromText {
  misfit = "must be from 0 to 1000000000, with at most 2 decimal places and no mark for thousands"

  fn read(text: Str) -> Budget? {
    if input.has_third_place(text) { return none }
    Budget { limit: try Price.of(try Euros.read(text)) }
  }
}

type DesignNumber = Int where it >= 1, "must be at least 1"

Options is cli.Cli {
  folder as "FOLDER", budget as "--budget EUR", design as "--design NUMBER"
}

table Trouble | exit_code: u8 {
  no_design   | 1
  bad_input   | 2
  lost_output | 3
}

data Failure { trouble: Trouble, message: Text }

fn load<T: Owned>(folder: Path, name: Str, parse: fn(Str) -> T fails Invalid) -> T {
  text = io.read_text("{folder}/{name}") catch e {
    fail Failure { trouble: :bad_input, message: "{e.unquoted()}" }
  }

  parse(text) catch e {
    fail Failure { trouble: :bad_input, message: "{name}: {e.message}" }
  }
}

// Only a missing file means that there are no batteries. One that can't be read is a mistake.
fn load_batteries(folder: Path) -> List<Battery> {
  is_there = io.exists("{folder}/batteries.csv") catch e {
    fail Failure { trouble: :bad_input, message: "{e.unquoted()}" }
  }

  if is_there {
    load(folder, "batteries.csv", text => catalog.read_batteries(text))
  } else {
    []
  }
}

fn load_project(folder: Path) -> Project {
  hut = load(folder, "hut.json", text => site.read(text))
  Project {
    hut,
    history: load(folder, "flows.csv", text => seasons.read_history(text, hut)),
    routes: load(folder, "profile.csv", text => profile.read_routes(text)),
    pipes: load(folder, "pipes.csv", text => catalog.read_pipes(text)),
    nozzles: load(folder, "nozzles.csv", text => catalog.read_nozzles(text)),
    batteries: load_batteries(folder),
  }
}

fn print(text: Str) {
  io.with_stdout(add => add(text)) catch e {
    fail Failure { trouble: :lost_output, message: "the output is incomplete: {e.text()}" }
  }
}

spec fn is_within(listed: Proposal, budget: Price?) -> Bool {
  if budget is some(limit) { listed.design.bill.total <= limit } else { true }
}

// The list is in order of cost, so a design has the same number under any budget.
fn affordable(study: Study, budget: Price?) -> [Proposal] {
  claim succeeds == any listed in study.proposals { is_within(listed, budget) }
  claim if succeeds {
    result.size <= study.proposals.size
      and identical(result, study.proposals[..result.size])
      and every i, listed in study.proposals { (i < result.size) == is_within(listed, budget) }
  }

  proposals = study.proposals
  cheapest = proposals.first() else fail Failure {
    trouble: :no_design,
    message: "no design fully supplies the hut on any day",
  }

  limit = budget else return proposals
  if cheapest.design.bill.total > limit {
    cost = report.euros(cheapest.design.bill.total)
    fail Failure {
      trouble: :no_design,
      message: "the cheapest design costs {cost} EUR, which is over the budget",
    }
  }

  proposals[..proposals.partition_point(proposal => proposal.design.bill.total <= limit)]
}

fn run(options: Options) {
  project = load_project(options.folder.path())
  study = search.study(project)
  summary = report.seasons_studied(project) + report.rejections(study.rejections)
  if options.days { io.print_error(summary.trim_end()) } else { print(summary) }

  listed = affordable(study, options.budget?.limit)
  number = options.design else listed.size
  chosen = listed.get(number - 1)
    else fail Failure { trouble: :bad_input, message: "--design: the list ends at {listed.size}" }

  if options.days {
    print(diary.text(chosen.design, project.history.seasons))
  } else {
    print(report.design_list(listed) + report.design_details(number, chosen, project))
  }
}

fn main() -> u8 {
  options = cli.read<Options>("hut-turbine") catch e { return cli.report(e) }
  run(options) catch e {
    return io.report(e.trouble.exit_code, "hut-turbine: {system.unquoted_line(e.message)}")
  }

  0
}
