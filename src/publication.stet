// The folder of files that's published for a year.
import file_trees
import system
import ./agenda { Agenda }
import ./changes { Comparison }
import ./icalendar
import ./notices
import ./reports
import ./rulebook { Participant }
import ./sheet

pub data Document { name: Text, contents: Text }

pub fn documents(agenda: Agenda, participants: [Participant], now: Moment) -> List<Document> {
  general: List<Document> = [
    Document { name: "timetable.txt", contents: reports.timetable(agenda) },
    Document { name: "timetable.csv", contents: sheet.write(agenda) },
    Document { name: "shifts.txt", contents: reports.explanations(agenda) },
  ]
  general + participants.flat_map(participant => participant_documents(agenda, participant, now))
}

fn participant_documents(agenda: Agenda, participant: Participant, now: Moment) -> List<Document> {
  own = agenda.for_participant(participant)
  stem = "participants/{participant.id}"
  text = "{reports.timetable(own, participant.title)}\n\n{reports.explanations(own)}"
  var files: List<Document> = [
    Document { name: "{stem}.txt", contents: text },
    Document { name: "{stem}.csv", contents: sheet.write(own) },
  ]
  if icalendar.write(own, participant.title, now) is some(contents) {
    files.push(Document { name: "{stem}.ics", contents })
  }

  files
}

// The whole notice, and one for each participant for whom something changed.
pub fn notice_documents(comparison: Comparison) -> List<Document> {
  whole = notices.write(comparison.notice(comparison.everyone))
  var files: List<Document> = [Document { name: "changes.txt", contents: whole }]
  for id, audience in comparison.participants {
    notice = comparison.notice(audience)
    if not notice.is_empty() {
      files.push(Document { name: "changes/{id}.txt", contents: notices.write(notice) })
    }
  }

  files
}

// The folder appears whole or not at all, and has to be new or empty. So it never mixes two
// editions, and publishing can't destroy an earlier one or the rules.
pub fn save(folder: Path, files: [Document]) {
  options = system.TreeOptions {
    max_total_bytes: Size.largest(),
    mode: 0o666,
    allow_empty_target: true,
  }

  file_trees.save_tree_with(folder, options, tree => {
    for file in files { tree.add_file(file.name, fill: add => add(file.contents)) }
  })
}
