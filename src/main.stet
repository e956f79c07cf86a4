// snapcheck [--method NAME]... PATH...
//
// Reads a Go package, and lists its copy methods.
import cli
import io
import system
import ./go_source { GoSource, Package, SourceFile }

const usual_method_names: List<Text> = [
  "Clone", "Copy", "DeepClone", "DeepCopy", "Snapshot", "Duplicate",
]

// Finds the fields that a Go package's copy methods forget, or still share with the original.
data Options {
  paths: Paths,        // the package's folder, or its files
  method: List<Text>,  // also check the methods that have this name
}

type Paths = List<cli.File> where it.size > 0

Options is cli.Cli { paths as "PATH", method as "-m --method NAME" }

// The package couldn't be checked.
type Refusal { messages: List<Text> }

fn read_sources(named: cli.File) -> List<SourceFile> {
  path = named.path()
  if io.stat(path)?.kind != :folder {
    return [SourceFile { name: named.text(), text: io.read(path) }]
  }

  folder = if named.text() == "." { "" } else { "{named.text().trim_suffix("/")}/" }
  io.list_names(path)
    .filter(name => name.ends_with(".go") and not name.ends_with("_test.go"))
    .filter(name => not name.starts_with("."))  // An editor's lock file may be a broken link.
    .map(name => SourceFile {
      name: "{folder}{name}",
      text: io.read("{path}/{name}"),
      is_from_folder: true,
    })
}

fn load(options: Options) -> Package {
  files = options.paths.flat_map(read_sources) catch e { fail Refusal { messages: ["{e}"] } }
  GoSource.load(files, usual_method_names + options.method) catch e {
    fail Refusal { messages: e.messages }
  }
}

fn run(options: Options) -> u8 {
  for method in load(options).methods { Console.print("{method.owner}.{method.name}") }
  0
}

fn main() -> u8 {
  options = cli.read<Options>("snapcheck") catch e { return cli.report(e) }
  run(options) catch refusal {
    for message in refusal.messages { Log.line("snapcheck: {system.unquoted_line(message)}") }
    2
  }
}
