// The command line.
import cli
import io
import system
import ./agenda { Agenda, Year }
import ./changes { Comparison }
import ./definitions { Source }
import ./editions { Edition }
import ./notices
import ./publication
import ./refusals
import ./reports
import ./rulebook { Rulebook }
import ./warnings
import ./words

// Expands holiday rules and linked deadlines into a year of operating calendars.
type Command =
  | publish(year: Year, rules: RuleFiles, Publish)  // write all of the year's files
  | timetable(year: Year, rules: RuleFiles)         // print each day's hours and deadlines
  | explain(year: Year, rules: RuleFiles)           // print why each shifted date was shifted
  | changes(year: Year, rules: RuleFiles, Changes)  // print what changed since an earlier edition

type RuleFiles = List<cli.File> where it.size > 0

data Publish {
  out: cli.File,   // the folder to create, which has to be new or empty
  was: cli.File?,  // also write what changed since this rules file, or folder of .rules files
}

data Changes {
  was: cli.File,       // the earlier edition: a rules file, or a folder of .rules files
  participant: Text?,  // compare just this participant's calendars and deadlines
}

Command is cli.Cli
Publish is cli.Cli { out as "-o --out FOLDER", was as "--was OLD" }
Changes is cli.Cli { was as "--was OLD", participant as "--participant ID" }

const rules_refused: u8 = 1
const wrong_argument: u8 = 2
const unreadable_input: u8 = 2
const output_failed: u8 = 3

data OutputFailed { message: Text }
data EarlierRefused { reason: Text }
data WrongArgument { message: Text }

fn read_source(file: cli.File) -> Source {
  Source { name: file.text(), text: io.read_text(file.path()) }
}

fn is_folder(path: Path) -> Bool { io.stat(path) is some(stat) and stat.kind is :folder }

fn read_folder(folder: cli.File) -> List<Source> {
  var sources = List<Source>()
  for name in io.list_names(folder.path()) {
    path: Path = "{folder.path()}/{name}"
    if not name.ends_with(".rules") or is_folder(path) { continue }
    sources.push(Source {
      name: "{folder.text().trim_suffix("/")}/{name}",
      text: io.read_text(path),
    })
  }

  if sources.is_empty() {
    fail WrongArgument { message: "the folder {folder.text()} has no .rules files" }
  }

  sources
}

fn load_earlier(was: cli.File) -> Rulebook {
  sources: List<Source> = if is_folder(was.path()) { read_folder(was) } else { [read_source(was)] }
  rulebook.load(sources) catch mistake { fail EarlierRefused { reason: mistake.show() } }
}

fn compare(earlier_book: Rulebook, newer: Edition) -> Comparison {
  earlier = Edition(earlier_book, newer.agenda.year) catch impossible {
    fail EarlierRefused { reason: impossible.message }
  }

  Comparison(earlier, newer)
}

fn print(text: Str) {
  io.with_stdout(add => add(text)) catch e {
    fail OutputFailed { message: "the output is incomplete: {e}" }
  }
}

fn publish(book: Rulebook, year: Year, options: Publish) {
  earlier_book = options.was.map(was => load_earlier(was))
  edition = Edition(book, year)
  var documents = publication.documents(edition.agenda, book.participants, Clock.now())
  if earlier_book is some(earlier) {
    documents.append(publication.notice_documents(compare(earlier, edition)))
  }

  folder = options.out
  publication.save(folder.path(), documents) catch e {
    fail OutputFailed { message: "couldn't create the folder {folder.text()}: {e}" }
  }
}

fn print_changes(book: Rulebook, year: Year, options: Changes) {
  earlier_book = load_earlier(options.was)
  if options.participant is some(id)
      and not (book.has_participant(id) or earlier_book.has_participant(id)) {
    fail WrongArgument { message: "neither edition has a participant called {id}" }
  }

  comparison = compare(earlier_book, Edition(book, year))
  audience = if options.participant is some(id) {
    comparison.participants[id]
  } else {
    comparison.everyone
  }

  print(notices.write(comparison.notice(audience)))
}

fn run(command: Command) {
  :publish(year, files, _)
    | :timetable(year, files)
    | :explain(year, files)
    | :changes(year, files, _) = command
  written = definitions.parse(files.map(file => read_source(file)))
  book = rulebook.link(written)
  match command {
    :publish(_, _, options) => publish(book, year, options)
    :timetable(_, _) => print(reports.timetable(Agenda(book, year)))
    :explain(_, _) => print(reports.explanations(Agenda(book, year)))
    :changes(_, _, options) => print_changes(book, year, options)
  }

  for warning in warnings.about(written, book, year) {
    io.print_error("settlecal: warning: {warning}")
  }
}

fn report(exit_code: u8, message: Str) -> u8 {
  io.report(exit_code, "settlecal: {system.unquoted_line(message)}")
}

fn main() -> u8 {
  command = cli.read<Command>("settlecal", reject_repeats: true) catch e { return cli.report(e) }
  run(command) catch failure {
    return match failure {
      words.Mistake(mistake) => report(rules_refused, mistake.show())
      refusals.Impossible(impossible) => report(rules_refused, impossible.message)
      EarlierRefused(refusal) => report(rules_refused, "earlier edition: {refusal.reason}")
      io.Error(reason) => report(unreadable_input, "{reason}")
      WrongArgument(wrong) => report(wrong_argument, wrong.message)
      OutputFailed(lost) => report(output_failed, lost.message)
    }
  }

  0
}
