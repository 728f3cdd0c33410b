// A student as the board lists them.
import icons { Icon }
import ../rules/pairs { Kind }
import ../rules/student { Student }
import ../rules/words { listed }
import ../state
import ./student_dialog

pub view MemberRow(student: Student, is_blocker: Bool = false) {
  <span class="member">
    <button class="plain name" on.click={student_dialog.open(student.id)}>{student.name}</button>
    <PairMark id={student.id} kind={:together}/>
    <PairMark id={student.id} kind={:apart}/>
    <small>{student.skills.join(", ")}</small>
    if student.is_unknown() { <span class="badge unknown">"Unknown"</span> }
    if is_blocker { <span class="badge danger">"Clash"</span> }
    if student.team is not none { <Padlock student={student}/> }
  </span>
}

view PairMark(id: Int, kind: Kind) {
  own = state.cohort.pairs.filter(pair => pair.kind == kind and pair.has(id))

  if own.is_empty() { return }

  others = state.cohort.students.filter(one => one.id != id and own.any(pair => pair.has(one.id)))
  names = listed(others.map(one => one.name))
  text = if kind == :together { "Together with {names}" } else { "Apart from {names}" }

  <span class="paired {kind.name}" data-tip={text}>
    <Icon name={if kind == :together { icons.link } else { icons.ban }}/>
    <span class="sr-only">{text}</span>
  </span>
}

view Padlock(student: Student) {
  <button
    class="plain padlock"
    aria-label="Lock {student.name}"
    aria-pressed={student.is_locked}
    data-tip={if student.is_locked { "Locked. Click to unlock." } else { "Lock on this team" }}
    on.click={state.change(cohort => cohort.set_locked(student.id, not student.is_locked))}
  >
    <Icon name={if student.is_locked { icons.lock } else { icons.lock_open }}/>
  </button>
}
