// snapcheck [--all] [--method NAME]... PATH...
//
// Reads a Go package, and reports the fields that its copy methods get wrong.
import cli
import file_details
import io
import system
import unix { FileInfo }
import ./classify { Classifier }
import ./go_source { GoSource, Package, SourceFile }
import ./report { Heading, MethodReport }

const usual_method_names: List<Text> = [
  "Clone", "Copy", "DeepClone", "DeepCopy", "Snapshot", "Duplicate",
]

// Finds the fields that a Go package's copy methods forget, or still share with the original.
data Options {
  paths: Paths,        // the package's folder, or its files
  all: Bool,           // list the fresh fields too
  method: List<Text>,  // also check the methods that have this name
}

type Paths = List<cli.File> where it.size > 0

Options is cli.Cli {
  paths as "PATH", all as "-a --all", method as "-m --method NAME"
}

// The package couldn't be checked.
type Refusal { messages: List<Text> }

fn read_sources(named: cli.File) -> List<SourceFile> {
  path = named.path()
  if io.stat(path)?.kind != :folder {
    return [SourceFile { name: named.text(), text: io.read(path) }]
  }

  folder = if named.text() == "." { "" } else { "{named.text().trim_suffix("/")}/" }

  // What Go passes over for its name isn't even looked at, since it may be a broken link.
  io.list_names(path)
    .filter(name => name.ends_with(".go") and not name.ends_with("_test.go"))
    .filter(name => not name.starts_with(".") and not name.starts_with("_"))
    .filter(name => io.stat("{path}/{name}")?.kind != :folder)
    .map(name => SourceFile {
      name: "{folder}{name}",
      text: io.read("{path}/{name}"),
      is_from_folder: true,
    })
}

// The device and the inode of a folder, or of the one that a file or a link to one is in.
fn folder_of(path: Path) -> (Int, Int) {
  if io.stat(path) is some(stat) and stat.kind == :folder { return (stat.device, stat.inode) }

  // Unlike a path to the folder, this needs no right to read it.
  folder = match FileInfo.open_parent(path, :read) {
    :ok(parent) => file_details.metadata_of(parent)
    :failed(reason) => fail io.error(path, reason)
  }

  (folder.device, folder.inode)
}

fn read_package(paths: [cli.File]) -> List<SourceFile> {
  var files = List<SourceFile>(), first = 0
  for at, named in paths {
    more = read_sources(named)
    if more.is_empty() { continue }
    if files.is_empty() {
      first = at
    } else if folder_of(named.path()) != folder_of(paths[first].path()) {
      fail Refusal { messages: ["{files[0].name} and {more[0].name} aren't in one folder"] }
    }

    is_read = more[0].is_from_folder and files.any(file => file.is_from_folder)
    if not is_read { files.append(more) }
  }

  files
}

fn load(options: Options) -> Package {
  files = read_package(options.paths) catch io.Error(e) { fail Refusal { messages: ["{e}"] } }
  GoSource.load(files, usual_method_names + options.method) catch e {
    fail Refusal { messages: e.messages }
  }
}

fn run(options: Options) -> u8 {
  package = load(options)
  var classifier = Classifier(package, keeps_fresh: options.all)
  var reports = List<MethodReport>(), output = ""
  for method in package.methods {
    heading = Heading { owner: method.owner, name: method.name, position: method.position }
    function = method.function else {
      output.add(heading.line("not checked, since it doesn't return just a {method.owner}"))
      continue
    }

    checked = MethodReport(heading, classifier.classify(function, method.owner))
    output.add(checked.text())
    reports.push(checked)
  }

  if not reports.is_empty() { output.add(report.totals(reports)) }
  io.write_stdout(output) catch e { fail Refusal { messages: ["the output is incomplete: {e}"] } }

  // Checking nothing isn't a pass.
  if reports.is_empty() {
    fail Refusal { messages: ["there are no copy methods to check (name yours with --method)"] }
  }

  report.exit_code(reports)
}

fn main() -> u8 {
  options = cli.read<Options>("snapcheck") catch e { return cli.report(e) }
  run(options) catch refusal {
    for message in refusal.messages { Log.line("snapcheck: {system.unquoted_line(message)}") }
    2
  }
}
