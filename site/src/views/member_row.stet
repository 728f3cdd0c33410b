// A student as the board lists them.
import ../rules/student { Student }
import ./student_dialog

pub view MemberRow(student: Student, is_blocker: Bool = false) {
  <span class="member">
    <button class="plain name" on.click={student_dialog.open(student.id)}>{student.name}</button>
    <small>{student.skills.join(", ")}</small>
    if student.is_unknown() { <span class="badge unknown">"Unknown"</span> }
    if is_blocker { <span class="badge danger">"Clash"</span> }
  </span>
}
