// policies LIBRARY HOMES OUT [--old-library FOLDER] [--old-homes FILE]
import cli
import error
import file_details
import file_trees { TreeWriter }
import io
import system
import ./documents
import ./homes { Home }
import ./library { Library }
import ./limits
import ./outline
import ./policy { Policy }
import ./renewal { OldInputs }

// Folds each home's endorsements into the base wording, and writes its policy, a summary of limits
// and a trail of sources. With either old input, it also writes a notice of what has changed.
data Options {
  library: cli.File,       // the folder of facts, base wording and endorsements
  homes: cli.File,         // a CSV file with a row for each home
  out: cli.File,           // the folder to write, which has to be new or empty
  old_library: cli.File?,  // the library behind the old policies, if it isn't LIBRARY
  old_homes: cli.File?,    // the table behind the old policies, if it isn't HOMES
}

Options is cli.Cli {
  library as "LIBRARY",
  homes as "HOMES",
  out as "OUT",
  old_library as "--old-library FOLDER",
  old_homes as "--old-homes FILE"
}

const some_withheld: u8 = 1
const bad_input: u8 = 2
const not_written: u8 = 3

// Only hidden files are skipped, so that a file's name can't leave an endorsement out unnoticed.
fn read_library(folder: Path) -> Library {
  var files = List<library.File>()
  for name in io.list_names(folder) {
    if name.starts_with(".") { continue }
    files.push(library.File { name, contents: io.read_text("{folder}/{name}") })
  }

  library.read(files)
}

// The table's text is kept, since it may stand in for the old one and a pipe can't be read twice.
data Inputs { source: Library, table_text: Text, all: List<Home> }

fn read_inputs(options: Options) -> Inputs {
  source = read_library(options.library.path())
  table_text = io.read_text(options.homes.path())
  all = homes.read("{options.homes}", table_text, source.facts)
  Inputs { source, table_text, all }
}

// Returns none if no notices are asked for.
fn read_old_inputs(options: Options, current: Inputs) -> OldInputs? {
  if options.old_library is none and options.old_homes is none { return none }

  source = if options.old_library is some(folder) {
    read_library(folder.path())
  } else {
    current.source
  }

  all = match options.old_homes {
    some(file) => homes.read("{file}", io.read_text(file.path()), source.facts)
    none => homes.read("{options.homes}", current.table_text, source.facts)
  }

  OldInputs(source, all)
}

data BadInput { message: Text }

// Puts any failure to read the inputs into words. `folder` is the library that's being read.
fn explaining<T>(
  folder: cli.File,
  reading: fn() -> T fails outline.Mistake | library.NoBase | io.Error,
) -> T {
  reading() catch e {
    fail BadInput {
      message: match e {
        outline.Mistake(mistake) => "{mistake.place}: {mistake.message}"
        library.NoBase(_) => "{folder}: the library has no base wording"
        io.Error(failure) => failure.unquoted()
      },
    }
  }
}

// The lines are printed once the output is safely written.
data Tally { issued: Int = 0, withheld: Int = 0, lines: List<Text> = [] }

// The folder appears whole or not at all. It's never merged with an earlier run's, where a home
// that is now withheld might still have a policy.
fn write_all(out: Path, current: Inputs, previous: OldInputs?) -> Tally {
  options = system.TreeOptions {
    max_total_bytes: Size.largest(),
    max_entries: Size.largest(),
    mode: 0o666,
    allow_empty_target: true,
  }

  var tally = Tally {}
  file_trees.save_tree_with(out, options, (edit tree) => {
    for home in current.all {
      write_home(edit tree, current.source, home, previous, edit tally)
    }
  })

  tally
}

fn write_home(
  edit tree: TreeWriter,
  source: Library,
  home: Home,
  previous: OldInputs?,
  edit tally: Tally,
) {
  tree.add_folder(home.id)
  issued = policy.issue(source, home) catch withheld {
    add_document(edit tree, "{home.id}/withheld.txt", documents.withheld_text(home.id, withheld))
    for reason in withheld.reasons {
      tally.lines.push("{home.id} is withheld: {reason.explain()}")
    }

    tally.withheld += 1
    return
  }

  add_document(edit tree, "{home.id}/policy.txt", documents.policy_text(issued))
  add_document(edit tree, "{home.id}/limits.txt", documents.limits_text(issued))
  add_document(edit tree, "{home.id}/trail.txt", documents.trail_text(issued))
  tally.issued += 1
  if previous is some(old_inputs) { write_notice(edit tree, old_inputs, issued, edit tally) }
}

fn write_notice(edit tree: TreeWriter, old_inputs: OldInputs, issued: Policy, edit tally: Tally) {
  proved require limits.has_one_amount_each(issued.contract.limits())

  outcome = old_inputs.compare(issued)
  tally.lines.push("{issued.home} {outcome.describe()}")
  if outcome is :compared(earlier, found) {
    text = documents.changes_text(earlier, issued, found)
    add_document(edit tree, "{issued.home}/changes.txt", text)
  }
}

fn add_document(edit tree: TreeWriter, name: Str, text: Str) {
  tree.add_file(name, add => add(text))
}

// The finished folder is renamed to OUT, which can't be done if that is only another name for one.
fn why_not_written(options: Options, failure: error.Error) -> Text {
  advice = "give the folder by its own name, and not as . or .. or by a link"
  match failure.code {
    "invalid" if ends_in_dots(options.out.text()) => "can't write {options.out}: {advice}"
    "exists" if is_link_to_empty_folder(options.out.path()) => "can't write {options.out}: {advice}"
    "exists" => "{options.out} already exists: name a new or empty folder"
    else => "can't write {options.out}: {failure}"
  }
}

fn ends_in_dots(path: Str) -> Bool {
  path.split('/').list().last_where(name => not name.is_empty()) is some("." | "..")
}

// This only chooses the words for another failure, so it has none of its own.
fn is_link_to_empty_folder(path: Path) -> Bool {
  found = file_details.metadata(path, follow: false) catch _ { return false }
  found?.kind is some(:link) and (io.list_names(path).is_empty() catch _ { false })
}

fn report(exit_code: u8, message: Str) -> u8 {
  io.report(exit_code, "policies: {system.unquoted_line(message)}")
}

fn main() -> u8 {
  options = cli.read<Options>("policies") catch e { return cli.report(e) }
  current = explaining(options.library, () => read_inputs(options)) catch BadInput(e) {
    return report(bad_input, e.message)
  }

  old_folder = options.old_library else options.library
  previous = explaining(old_folder, () => read_old_inputs(options, current)) catch BadInput(e) {
    return report(bad_input, "old inputs: {e.message}")
  }

  tally = write_all(options.out.path(), current, previous) catch e {
    return report(not_written, why_not_written(options, e))
  }

  for line in tally.lines { Console.print(line) }
  if previous is some(old_inputs) {
    for id in old_inputs.not_renewed(current.all) { Console.print("{id} is not renewed") }
  }

  Console.print("{tally.issued} issued, {tally.withheld} withheld")
  if tally.withheld > 0 { some_withheld } else { 0 }
}
