// minor-units FOLDER --table FILE
//
// Everything is read and decided before the first file is saved, so bad input changes nothing.
import cli
import io
import system
import ./answers { Answer }
import ./folder
import ./names { Vocabulary }
import ./places
import ./plan
import ./report { Report }
import ./rewrite
import ./trace
import ./tree { BadInput, FileId, Tree }

// Converts the decimal amounts in a folder's YAML and JSON files to whole minor units, in place.
data Options {
  folder: cli.File,
  table: cli.File,  // a YAML or JSON file with each currency's decimal places, such as `USD: 2`
  answers: cli.File?,  // a YAML or JSON list of the currencies that are meant where it's unclear
  is_dry_run: Bool,  // report what would change, and change nothing
  amounts: List<Text>,  // another key that holds money
  ignored: List<Text>,  // a key to leave alone, with all that's below it
  excluded: List<Text>,  // a file or folder below FOLDER that isn't to be read
  only: List<Text>,  // a file or folder below FOLDER to convert, while the rest is only read
}

Options is cli.Cli {
  folder as "FOLDER",
  table as "-t --table FILE",
  answers as "--answers FILE",
  is_dry_run as "-n --dry-run",
  amounts as "--amount KEY",
  ignored as "--ignore KEY",
  excluded as "--exclude PATH",
  only as "--only PATH"
}

const some_left: u8 = 1
const bad_input: u8 = 2
const write_failed: u8 = 3

type SaveFailed { cause: io.Error }

fn main() -> u8 {
  claim if result == 0 {
    run never failed and every report.make(_, _, _, _) returned made { made.left <= 0 }
  }

  options = cli.read<Options>("minor-units") catch e { return cli.report(e) }
  (found, file_count) = run(options) catch e {
    return match e {
      BadInput(bad) => complain(bad_input, bad.message)
      io.Error(error) => complain(bad_input, error.unquoted())
      SaveFailed(failed) => complain(
        write_failed,
        "{failed.cause.unquoted()}. Other files may have been converted. Run this again to finish.",
      )
    }
  }

  print(found, file_count, options.is_dry_run) catch e {
    return complain(write_failed, "the report was lost: {e.unquoted()}")
  }

  if found.left > 0 { some_left } else { 0 }
}

// Returns the report, and how many files change.
fn run(options: Options) -> (Report, Int) {
  claim if options.is_dry_run { io.Folder.save never called }
  claim never uses files except [
    files.read,
    io.Folder.save,
    io.Folder.sync_all,
    io.Folder.lock,
    io.Folder.open_to_edit,
  ]

  // What's saved is the rewrite of the plan that was made from the trace and then narrowed, all of
  // the same tree.
  claim before plan.make(planned_tree, planned_words, given) {
    last trace.trace(traced_tree, traced_words, _) returned made
      and identical((traced_tree, traced_words, made), (planned_tree, planned_words, given))
  }

  claim before plan.narrowed(narrowed_tree, narrowed_uses, given, _) {
    last plan.make(planned_tree, _, planned_uses) returned made
      and identical((planned_tree, planned_uses, made), (narrowed_tree, narrowed_uses, given))
  }

  claim before rewrite.rewritten(edited_tree, given) {
    last plan.narrowed(planned_tree, _, _, _) returned made
      and identical((planned_tree, made), (edited_tree, given))
  }

  claim before save_all(_, saved_tree, given) {
    last rewrite.rewritten(edited_tree, _) returned made
      and identical((edited_tree, made), (saved_tree, given))
  }

  claim never uses io.Folder.save except [save_all]

  // No file is saved unless --only chose it.
  claim before save_all(_, saved_tree, given) {
    last folder.choose(chosen_tree, paths) returned files
      and identical(chosen_tree, saved_tree)
      and paths == options.only
      and every each in given { files.has(each.0) }
  }

  claim before plan.narrowed(_, _, _, given) {
    last folder.choose(_, _) returned made and identical(made, given)
  }

  // And the report is on that same plan, and the same files.
  claim if succeeds { report.make returned _ }
  claim before report.make(reported_tree, reported_uses, given, reported_files) {
    last plan.narrowed(planned_tree, planned_uses, _, planned_files) returned made
      and identical(
        (planned_tree, planned_uses, made, planned_files),
        (reported_tree, reported_uses, given, reported_files),
      )
  }

  vocabulary = read_vocabulary(options)
  answered = read_answers(options, vocabulary.table)
  opened = open(options)
  _lock = opened.lock(shared: options.is_dry_run)
  read = folder.read_all(opened, files_to_read(opened, options))
  chosen = folder.choose(read, options.only)
  traced = trace.trace(read, vocabulary, answered)
  planned = plan.narrowed(read, traced, plan.make(read, vocabulary, traced), chosen)
  changed = rewrite.rewritten(read, planned)
  found = report.make(read, traced, planned, chosen)
  if not options.is_dry_run {
    save_all(opened, read, changed) catch cause { fail SaveFailed { cause } }
  }

  (found, changed.size)
}

fn read_vocabulary(options: Options) -> Vocabulary {
  table = places.read_table(options.table.text(), io.read_text(options.table.path()))
  names.vocabulary(table, options.amounts, options.ignored)
}

fn read_answers(options: Options, table: places.Table) -> List<Answer> {
  file = options.answers else return []
  answers.read(file.text(), io.read_text(file.path()), table)
}

fn open(options: Options) -> io.Folder {
  path = options.folder.path()
  if io.stat(path) is some(stat) and stat.kind is not :folder {
    fail BadInput { message: "name a whole folder, so that every use of a shared amount is seen" }
  }

  if options.is_dry_run { io.Folder.open_to_read(path) } else { io.Folder.open_to_edit(path) }
}

fn files_to_read(opened: io.Folder, options: Options) -> folder.Listing {
  answers_file = if options.answers is some(file) { io.stat(file.path()) } else { none }
  listing = folder.list(opened, options.excluded, answers_file)
  for link in listing.links {
    io.print_error("minor-units: {link} is a link, and isn't followed")
  }

  listing
}

// A key is always in the same file as its values, so stopping between two files does no harm.
fn save_all(opened: io.Folder, read: Tree, changed: [(FileId, Text)]) {
  claim before io.Folder.save(_, name, bytes, _, _) {
    any each in changed {
      read.files.get(Int(each.0))?.name == name and each.1.bytes == bytes
    }
  }

  for (file, text) in changed { folder.save(opened, read.files[file], text) }
  folder.sync(opened, read.files)
}

fn print(found: Report, file_count: Int, is_dry_run: Bool) {
  verb = if is_dry_run { "Would convert" } else { "Converted" }
  amounts = found.converted.with_noun("amount", "amounts")
  files = file_count.with_noun("file", "files")
  io.with_stdout(add => {
    for line in found.lines { add("{line}\n") }
    add("{verb} {amounts} in {files}, leaving {found.left.with_commas()} to look at.\n")
  })
}

fn complain(exit_code: u8, message: Str) -> u8 {
  io.report(exit_code, "minor-units: {system.unquoted_line(message)}")
}
