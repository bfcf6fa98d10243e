// Reads a project's folder, and prints the designs that are worth building.
import cli
import io
import system
import ./catalog
import ./profile
import ./report
import ./search { Project }
import ./seasons
import ./sheet { Invalid }
import ./site

// Chooses the intake, pipes and nozzles for a mountain hut's water turbine.
data Options {
  folder: cli.File,  // holds hut.json, flows.csv, profile.csv, pipes.csv and nozzles.csv
}

Options is cli.Cli { folder as "FOLDER" }

table Trouble | exit_code: u8 {
  no_design   | 1
  bad_input   | 2
  lost_output | 3
}

data Failure { trouble: Trouble, message: Text }

fn load<T: Owned>(folder: Path, name: Str, parse: fn(Str) -> T fails Invalid) -> T {
  text = io.read_text("{folder}/{name}") catch e {
    fail Failure { trouble: :bad_input, message: "{e.unquoted()}" }
  }

  parse(text) catch e {
    fail Failure { trouble: :bad_input, message: "{name}: {e.message}" }
  }
}

fn load_project(folder: Path) -> Project {
  hut = load(folder, "hut.json", text => site.read(text))
  Project {
    hut,
    history: load(folder, "flows.csv", text => seasons.read_history(text, hut)),
    routes: load(folder, "profile.csv", text => profile.read_routes(text)),
    pipes: load(folder, "pipes.csv", text => catalog.read_pipes(text)),
    nozzles: load(folder, "nozzles.csv", text => catalog.read_nozzles(text)),
  }
}

fn print(text: Str) {
  io.with_stdout(add => add(text)) catch e {
    fail Failure { trouble: :lost_output, message: "the output is incomplete: {e.text()}" }
  }
}

fn run(options: Options) {
  project = load_project(options.folder.path())
  study = search.study(project)
  print(report.seasons_studied(project) + report.rejections(study.rejections))
  if study.proposals.is_empty() {
    fail Failure { trouble: :no_design, message: "no design fully supplies the hut on any day" }
  }

  number = study.proposals.size
  print(report.design_list(study.proposals))
  print(report.design_details(number, study.proposals[number - 1], project))
}

fn main() -> u8 {
  options = cli.read<Options>("hut-turbine") catch e { return cli.report(e) }
  run(options) catch e {
    return io.report(e.trouble.exit_code, "hut-turbine: {system.unquoted_line(e.message)}")
  }

  0
}
