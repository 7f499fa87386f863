// The sample rules in examples/, whole and damaged.
import server/scenarios { CommandResult, run_command, write_file }
import ../agenda { Agenda }
import ../definitions { Source }
import ../main { read_rows, with_tool }
import ../publication
import ../rulebook

const sample_markets: [u8] = embed "../../examples/markets.rules"
const sample_deadlines: [u8] = embed "../../examples/deadlines.rules"

const odd_words: List<Text> = [
  "", "0", "1", "31", "400", "-3652424", "9223372036854775807", "23rd", "00:00", "23:59",
  "0000-01-01", "9999-12-31", "\"", "#", "\n", "ç", "fees", "fx-settlement", "str", "after",
  "backward",
]

test "the sample has Brazil's holidays of 2027" with scenarios {
  with_tool(() => {
    write_file("sample", concat([sample_markets, sample_deadlines]))
    expect run_command("publish 2027 sample -o out") == CommandResult {}
    closed = read_rows("out/participants/banks.csv").filter(row => row.contains("|closed|"))
    expect closed.map(row => copy row[5..10]).join(" ")
      == "01-01 02-08 02-09 03-26 04-21 05-27 09-07 10-12 11-02 11-15"
  })
}

test "damaged rules are published or refused, without a panic" (position: u16, choice: u8) {
  sample = concat([sample_markets, sample_deadlines]).utf8_lossy().replace("\n", " \n ")
  var pieces = sample.split(' ').filter(piece => not piece.is_empty()).map(piece => copy piece)
  at = Int(position) % pieces.size
  pieces[at] = odd_words[Int(choice) % odd_words.size]
  book = rulebook.load([Source { name: "rules", text: pieces.join(" ") }]) catch _ { return }
  agenda = Agenda(book, 2027) catch _ { return }
  expect publication.documents(agenda, book.participants, Moment.epoch()).size
    == 3 + 3 * book.participants.size
}
