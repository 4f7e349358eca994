// The answers in force, newest first.
import fields
import extra/data_table
import ../current
import ../words { verb }
import ./answer_menu { AnswerMenu }
import ./answer_words { InheritedMark }

data Row { number: Size, first: Text, verdict: Text, second: Text }
Row is fields.Fields

pub view Answers() {
  live columns = [
    data_table.column("first", "Idea", cell_class: "wrap"),
    data_table.column("verdict", "You said", sortable: false, searchable: false),
    data_table.column("second", "Other idea", cell_class: "wrap"),
    data_table.actions_column("Change", width: 104),
  ]
  live rows = List.filled_by(current.order.answers.size, row_for).reversed()
  live table = data_table.table(@rows, id_of, @columns)

  <data_table.Search table={@table} label="Search the answers"/>
  <data_table.Table
    table={@table}
    class="answers"
    label="Answers"
    empty="Your answers will be listed here, to look over or change."
  >
    view cell(row, field) {
      given = current.order.answers.get(row.number) else return
      match field {
        "actions" => <AnswerMenu given={given}/>
        "verdict" => {
          <span class="muted">{row.verdict}</span>
          <InheritedMark given={given}/>
        }
        else => "{@table.cell_text(row, field)}"
      }
    }
  </data_table.Table>
  <data_table.Footer table={@table}/>
}

fn row_for(number: Size) -> Row {
  given = current.order.answers[number]
  Row {
    number,
    first: current.titles[given.first],
    verdict: verb(given),
    second: current.titles[given.second],
  }
}

// A row's open menu goes with its id. Answers and ideas both shift position, so that's its titles.
fn id_of(row: Row) -> Text { [row.first, row.second].sorted().join("\n") }
