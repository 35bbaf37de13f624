// Puts the results into words.
import unicode
import ./class_file { Dropped }
import ./classroom { Classroom, Pupil }
import ./curriculum { Curriculum }
import ./groups
import ./placement { Placement }
import ./possibilities { Kind }
import ./skills { Skill, SkillSet, has }

pub fn greeting(classroom: Classroom, dropped: Dropped?) -> Text {
  skill_count = classroom.curriculum.names.size.with_noun("skill", "skills")
  set_count = classroom.possibilities.tally().total.with_commas()
  var text = "{skill_count}, and {set_count} possible sets of them. Type ? for help.\n"
  if dropped is some(stale) {
    for saved in stale.entries { text.add(of_dropped(saved.pupil, saved.kind, saved.skill)) }
    text.add("The class as it was is kept in {stale.copy_name}\n")
  }

  text + labeled("Class", names_of(classroom.pupils))
}

pub fn of_dropped(pupil: Str, kind: Kind, skill: Str) -> Text {
  "Dropped for {pupil}: {kind.name}: {skill}\n"
}

pub fn of_pupil(curriculum: Curriculum, pupil: Pupil) -> Text {
  placement = pupil.placement
  at_least = if placement.unsettled == 0 { "" } else { "at least " }
  of_all = "{placement.known.count_ones()} of {curriculum.names.size.with_noun("skill", "skills")}"

  "{pupil.name} knows {at_least}{of_all}.\n"
    + labeled("  Knows up to", curriculum.names_of(furthest(curriculum, placement.known)))
    + labeled("  Ready to learn", curriculum.names_of(placement.ready))
    + labeled("  Not settled", curriculum.names_of(placement.unsettled))
}

pub fn of_class(curriculum: Curriculum, pupils: [Pupil], lesson: Skill? = none) -> Text {
  if pupils.is_empty() { return "Nobody was tested.\n" }

  var text = "WHAT EACH PUPIL KNOWS\n"
  for pupil in pupils { text.add(of_pupil(curriculum, pupil)) }

  text.add("\nGROUPS THAT CAN LEARN TOGETHER\n")
  formed = groups.form(pupils.map(pupil => pupil.placement.ready), lesson)
  if lesson is some(skill) and not formed.any(group => group.skill == skill) {
    text.add(labeled("No group for today's lesson", curriculum.names[skill]))
  }

  for group in formed {
    names = group.pupils.map(position => as_listed(pupils[position].name)).join(", ")
    text.add(labeled(curriculum.names[group.skill], names))
  }

  ungrouped = pupils.filter(pupil => pupil.placement.ready == 0)
  finished = ungrouped.filter(pupil => pupil.placement.unsettled == 0)
  unfinished = ungrouped.filter(pupil => pupil.placement.unsettled != 0)
  text
    + labeled("No group, since every skill is known", names_of(finished))
    + labeled("No group until more is asked", names_of(unfinished))
}

// Numbers the skills, and says where a pupil stands on each.
pub fn of_skills(curriculum: Curriculum, placement: Placement?) -> Text {
  var rows = List<List<Text>>()
  for skill, name in curriculum.names {
    var row: List<Text> = ["{skill + 1}", name]
    if placement is some(found) { row.push(standing(found, skill)) }
    rows.push(row)
  }

  unicode.format_table(rows, [:right])
}

fn standing(placement: Placement, skill: Skill) -> Str {
  if has(placement.known, skill) { return "known" }
  if has(placement.unsettled, skill) { return "?" }
  if has(placement.ready, skill) { "ready to learn" } else { "not yet" }
}

// The known skills that no other known skill builds on. They imply the rest.
fn furthest(curriculum: Curriculum, known: SkillSet) -> SkillSet {
  var left = known
  for skill in skills.members(known) { left &= ~curriculum.prerequisites[skill] }
  left
}

fn names_of(pupils: [Pupil]) -> Text { pupils.map(pupil => as_listed(pupil.name)).join(", ") }

// Quotes a name such as "Quispe, Ana", as CSV does, so that a list doesn't show it as two children.
fn as_listed(name: Str) -> Text {
  if not name.has(',') and not name.starts_with("\"") { return name }
  "\"{name.replace("\"", "\"\"")}\""
}

// There's no line if there's nothing to list.
fn labeled(label: Str, list: Str) -> Text {
  if list.is_empty() { "" } else { "{label}: {list}\n" }
}
