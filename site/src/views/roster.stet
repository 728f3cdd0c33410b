// The whole class as a table.
import fields
import extra/data_table { DataTable, column }
import ../formats/hours { week_text }
import ../rules/student { Student }
import ../state
import ./student_dialog

pub data Row { id: Int, name: Text, team: Int?, hours: Text, skills: Text, topics: Text }
pub Row is fields.Fields

pub fn row_for(student: Student) -> Row {
  Row {
    id: student.id,
    name: student.name,
    team: student.team,
    hours: student.hours.map(week_text) else "Unknown",
    skills: student.skills.join(", "),
    topics: student.topics.join(" > "),
  }
}

pub const columns: List<data_table.Column> = [
  column("name", "Name", width: 170),
  column("team", "Team"),
  column("hours", "Free hours", sortable: false, cell_class: "wrap"),
  column("skills", "Skills", width: 160, cell_class: "wrap"),
  column("topics", "Topics", cell_class: "wrap"),
]

pub view Roster() {
  live rows = state.cohort.students.map(row_for)
  live table = data_table.table(@rows, row => "{row.id}", columns, default_sort: "name")

  <div class="card">
    <DataTable table={@table} label="Students">
      view cell(row, field) {
        if field == "name" {
          <button class="link" on.click={student_dialog.open(row.id)}>{row.name}</button>
        } else {
          "{@table.cell_text(row, field)}"
        }
      }
    </DataTable>
  </div>
}
