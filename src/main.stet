// The command: it reads the volunteers' files, and prints the report.
import cli
import io
import printf
import ./audit { Audit }
import ./channel_list
import ./pages { Page }
import ./planner
import ./report { Report }
import ./sections
import ./signal { Coefficient, Formula, Loss, Threshold, free_space }
import ./valley { File, Valley }

// Checks a community network's rooftop radio links.
// A path loses base + distance * log10(km) + frequency * log10(MHz) decibels.
data Options {
  paths: Paths,  // a roof's file, or a folder of .roof files
  all: Bool,  // list good links too, and don't shorten long lists
  plan: Text?,  // plan which radios to move to these channels, as in 100,104,5590/40
  roof: Text?,  // show just what concerns the roof of this name
  loss_base: Coefficient = free_space.base,  // the formula's base
  loss_distance: Coefficient = free_space.distance,  // its factor for distance
  loss_frequency: Coefficient = free_space.frequency,  // its factor for frequency
  off_beam: Loss = free_space.off_beam,  // dB that an antenna loses outside its beam
  sensitivity: Threshold = free_space.sensitivity,  // dBm of the weakest signal that's heard
}

type Paths = List<cli.File> where it.size > 0

Options is cli.Cli {
  paths as "PATH", plan as "--plan LIST", roof as "--roof NAME"
}

const exit_faults_found: u8 = 1
const exit_cannot_check: u8 = 2
const exit_output_lost: u8 = 3

fn Options.formula(self) -> Formula {
  Formula {
    base: @loss_base,
    distance: @loss_distance,
    frequency: @loss_frequency,
    off_beam: @off_beam,
    sensitivity: @sensitivity,
  }
}

// Some editors add .txt unasked. They and file managers also leave hidden copies beside a file.
fn is_roof_file(name: Str) -> Bool {
  name.lower_ascii().trim_suffix(".txt").ends_with(".roof") and not name.starts_with(".")
}

fn is_folder(path: Path) -> Bool { io.stat(path)?.kind == :folder }

fn unreadable(error: io.Error) -> File {
  File { name: error.path, contents: :unreadable("{error.reason}") }
}

fn read_file(path: Path, name: Str) -> File {
  bytes = io.read(path) catch e { return unreadable(e) }
  File { name, contents: :bytes(bytes) }
}

// Returns none for a subfolder.
fn read_entry(path: Path, name: Str) -> File? {
  is_subfolder = is_folder(path) catch e { return unreadable(e) }
  if is_subfolder { none } else { read_file(path, name) }
}

fn read_folder(path: Path, name: Str) -> List<File> {
  entries = io.list_names(path) catch e { return [unreadable(e)] }
  files = entries.filter(is_roof_file)
    .filter_map(entry => read_entry("{path}/{entry}", "{name.trim_suffix("/")}/{entry}"))
  if files.is_empty() {
    return [File { name, contents: :unreadable("this folder has no .roof files") }]
  }

  files
}

fn read_path(named: cli.File) -> List<File> {
  // A path that gives no file is a mistake, and is never passed over.
  claim not result.is_empty()

  path = named.path()
  is_a_folder = is_folder(path) catch e { return [unreadable(e)] }
  if is_a_folder { read_folder(path, named.text()) } else { [read_file(path, named.text())] }
}

fn complain(message: Str) {
  io.print_error("linkcheck: {printf.replace_control_chars(message)}")
}

// Unless the report was lost, the exit code says whether anything was found.
spec fn is_exit_code(code: u8, findings: Audit) -> Bool {
  if io.with_stdout returned _ {
    code == if findings.faults.size + findings.offline.size == 0 { 0 } else { 1 }
  } else {
    code == 3
  }
}

fn main() -> u8 {
  // No trouble with a path ends the run before `load`, which names each bad file that it's given.
  // If there's none, the network is judged, unless it lacks the roof that was asked for.
  claim not cli.read returned _ or channel_list.parse failed or valley.load called
  claim not valley.load returned _ or Valley.find_roof returned none or audit.run called

  // If a file can't be used, the network isn't judged. Nor is any other, but for what a plan makes
  // of it.
  claim before audit.run(network, _) {
    valley.load(_) returned network
      or any planner.plan(_, _, _, _) returned planned { identical(planned.retuned, network) }
  }

  claim before planner.plan(network, findings, _, _) {
    valley.load(_) returned network and audit.run(network, _) returned findings
  }

  claim before io.with_stdout(_) { audit.run(_, _) returned _ }
  claim if valley.load failed { result == 2 }

  // A list of channels that can't be used gets no report either.
  claim if channel_list.parse failed { result == 2 and io.with_stdout never called }

  // Nor does a name that no roof has.
  claim if Valley.find_roof returned none { result == 2 and io.with_stdout never called }

  // The exit code is that of today's whole network, whatever a plan would make of it.
  claim planner.plan called
    or every audit.run(_, _) returned findings { is_exit_code(result, findings) }
  claim every planner.plan(_, findings, _, _) returned _ { is_exit_code(result, findings) }

  options = cli.read<Options>("linkcheck") catch e { return cli.report(e) }
  listed = options.plan.map(list => channel_list.parse(list)) catch bad {
    complain("--plan: {bad.message()}")
    return exit_cannot_check
  }

  network = valley.load(options.paths.flat_map(read_path)) catch bad {
    for message in bad.messages { complain(message) }
    return exit_cannot_check
  }

  var roof: Size? = none
  if options.roof is some(name) {
    roof = network.find_roof(name)
    if roof is none {
      complain("--roof: no file describes a roof named {sections.quoted(name)}")
      return exit_cannot_check
    }
  }

  formula = options.formula()
  findings = audit.run(network, formula)
  plan = listed.map(choices => planner.plan(network, findings, choices, formula))
  page = Page(roof, network, findings, plan, formula)
  today = Report { network, findings, formula, page, shows_all: options.all }
  var text = today.text()
  if plan is some(given) {
    text.add(today.plan_text(given, audit.run(given.retuned, formula)))
  }

  io.with_stdout(add => add(text)) catch e {
    return io.report(exit_output_lost, "linkcheck: the report is incomplete: {e}")
  }

  if findings.faults.is_empty() and findings.offline.is_empty() { 0 } else { exit_faults_found }
}
