// A student as the board lists them.
import ../rules/student { Student }

pub view MemberRow(student: Student, is_blocker: Bool = false) {
  <span class="member">
    <span class="name">{student.name}</span>
    <small>{student.skills.join(", ")}</small>
    if student.is_unknown() { <span class="badge unknown">"Unknown"</span> }
    if is_blocker { <span class="badge danger">"Clash"</span> }
  </span>
}
