// The command line.
import cli
import io
import system
import ./agenda { Agenda, Year }
import ./definitions { Source }
import ./publication
import ./reports
import ./rulebook { Rulebook }
import ./words

// Expands holiday rules and linked deadlines into a year of operating calendars.
type Command =
  | publish(year: Year, rules: RuleFiles, Publish)  // write all of the year's files
  | timetable(year: Year, rules: RuleFiles)         // print each day's hours and deadlines
  | explain(year: Year, rules: RuleFiles)           // print why each shifted date was shifted

type RuleFiles = List<cli.File> where it.size > 0

data Publish {
  out: cli.File,  // the folder to create, which has to be new or empty
}

Command is cli.Cli
Publish is cli.Cli { out as "-o --out FOLDER" }

const rules_refused: u8 = 1
const unreadable_input: u8 = 2
const output_failed: u8 = 3

data OutputFailed { message: Text }

fn load(files: RuleFiles) -> Rulebook {
  rulebook.load(files.map(file => Source { name: file.text(), text: io.read_text(file.path()) }))
}

fn print(text: Str) {
  io.with_stdout(add => add(text)) catch e {
    fail OutputFailed { message: "the output is incomplete: {e}" }
  }
}

fn publish(book: Rulebook, year: Year, folder: cli.File) {
  documents = publication.documents(Agenda(book, year), book.participants, Clock.now())
  publication.save(folder.path(), documents) catch e {
    fail OutputFailed { message: "couldn't create the folder {folder.text()}: {e}" }
  }
}

fn run(command: Command) {
  match command {
    :publish(year, files, options) => publish(load(files), year, options.out)
    :timetable(year, files) => print(reports.timetable(Agenda(load(files), year)))
    :explain(year, files) => print(reports.explanations(Agenda(load(files), year)))
  }
}

fn report(exit_code: u8, message: Str) -> u8 {
  io.report(exit_code, "settlecal: {system.unquoted_line(message)}")
}

fn main() -> u8 {
  command = cli.read<Command>("settlecal") catch e { return cli.report(e) }
  run(command) catch failure {
    return match failure {
      words.Mistake(mistake) => report(rules_refused, mistake.show())
      agenda.Impossible(impossible) => report(rules_refused, impossible.message)
      io.Error(reason) => report(unreadable_input, "{reason}")
      OutputFailed(lost) => report(output_failed, lost.message)
    }
  }

  0
}
