// Reads the teacher's list of skills. Each line is a skill, and then its prerequisites, if any:
//
//     Add with carrying: Add within 20, Place value
import ./skills { Skill, SkillSet, has, max_skills, only }
import ./writing

// Skills are numbered so that each one comes after its prerequisites.
pub type Curriculum { pub readonly names: List<Text>, pub readonly prerequisites: List<SkillSet> }
  where names.size == prerequisites.size <= max_skills
  claim every skill, needs in @prerequisites { needs < only(skill) }

pub type Mistake =
  | no_skills
  | too_many_skills(line: Int)
  | mistyped_colon(line: Int)
  | missing_name(line: Int)
  | comma_in_name(line: Int)
  | control_character(line: Int)
  | listed_twice(line: Int, name: Text)
  | not_listed(line: Int, name: Text)
  | circle(names: List<Text>)

pub fn Mistake.message(self) -> Text {
  match self {
    :no_skills => "it lists no skills"
    :too_many_skills(line) => "line {line}: there can be at most {max_skills} skills"
    :mistyped_colon(line) => "line {line}: a semicolon, a tab or \"：\" can't stand for the colon. "
      + "Put \":\" after the skill's name"
    :missing_name(line) => "line {line}: a skill's name is missing"
    :comma_in_name(line) => "line {line}: a skill's name can't have a comma. Is a colon missing?"
    :control_character(line) => "line {line}: a skill's name has a control character"
    :listed_twice(line, name) => "line {line}: \"{name}\" is listed twice"
    :not_listed(line, name) => "line {line}: the prerequisite \"{name}\" has no line of its own"
    :circle(names) => "the prerequisites go in a circle: {names.join(" needs ")}"
  }
}

// One skill's line. Its name is looked up by `key`, and its `needs` are still names.
type Listing { line: Int, name: Text, key: Text, needs: List<Text> }

pub fn Curriculum.parse(text: Str) -> Curriculum {
  listings = read_listings(text)
  needs =
    listings.map(listing => listing.needs.map(name => position_of(listings, name, listing.line)))
  order = teaching_order(listings, needs)
  names = order.map(position => listings[position].name)
  Curriculum { names, prerequisites: prerequisites_in(order, needs) }
}

// Numbers the listings by their place in the `order`.
fn prerequisites_in(order: [Int], needs: [List<Int>]) -> List<SkillSet> {
  require order.size <= max_skills
  proved require is_teaching_order(order, needs) and order.all_distinct(it => it)
  claim result.size == order.size and every skill, set in result { set < only(skill) }
  claim every skill, set in result {
    every other, position in order { has(set, other) == needs[order[skill]].has(position) }
  }

  var prerequisites = List<SkillSet>()
  for skill, position in order {
    set = skills.set_where(other => other < order.size and needs[position].has(order[other]))
    proof skills.is_below_by_skill(set, skill)
    prerequisites.push(set)
  }

  prerequisites
}

pub fn Curriculum.find(self, name: Str) -> Skill? {
  claim if result is some(skill) { writing.name_key(@names[skill]) == writing.name_key(name) }
  claim (result is none)
    == every listed in @names { writing.name_key(listed) != writing.name_key(name) }

  key = writing.name_key(name)
  try @names.find_where(listed => writing.name_key(listed) == key)
}

pub fn Curriculum.names_of(self, set: SkillSet) -> Text {
  var text = ""
  for skill, name in @names {
    if not has(set, skill) { continue }
    if not text.is_empty() { text.add(", ") }
    text.add(name)
  }

  text
}

fn read_listings(text: Str) -> List<Listing> {
  lines = writing.lines(text)
  if lines.find_where(has_mistyped_colon) is some(index) { fail Mistake.mistyped_colon(index + 1) }

  var listings = List<Listing>()
  for index, content in lines {
    line = index + 1
    if not lists_a_skill(content) { continue }
    if listings.size == max_skills { fail Mistake.too_many_skills(line) }

    (before, after) = content.cut(':')
    name = name_on(line, before)
    if name.has(',') { fail Mistake.comma_in_name(line) }
    if find_listing(listings, name) is not none { fail Mistake.listed_twice(line, name) }

    listed = after else ""
    needs = if writing.is_blank(listed) {
      []
    } else {
      listed.split(',').map(it => name_on(line, it))
    }

    listings.push(Listing { line, name, key: writing.name_key(name), needs })
  }

  if listings.is_empty() { fail Mistake.no_skills }
  listings
}

// Every line does, unless it's blank or a comment.
fn lists_a_skill(content: Str) -> Bool {
  seen = writing.visible(content)
  not seen.is_empty() and not seen.starts_with("#")
}

// Such a line would pass for one skill with no prerequisites.
fn has_mistyped_colon(content: Str) -> Bool {
  if content.has(':') { return false }
  has_other_mark = content.has(';') or content.contains("：") or has_tab_between_text(content)
  has_other_mark and lists_a_skill(content)
}

fn has_tab_between_text(content: Str) -> Bool {
  content.has('\t') and content.split('\t').filter(cell => not writing.is_blank(cell)).size > 1
}

fn name_on(line: Int, written: Str) -> Text {
  writing.read_name(written) catch problem {
    fail match problem {
      :blank => Mistake.missing_name(line)
      :control_character => Mistake.control_character(line)
    }
  }
}

fn find_listing(listings: [Listing], name: Str) -> Int? {
  key = writing.name_key(name)
  listings.find_where(listing => listing.key == key)
}

fn position_of(listings: [Listing], name: Str, line: Int) -> Int {
  find_listing(listings, name) else fail Mistake.not_listed(line, name)
}

// Returns the listings' positions, with each one after those that it needs. A file that's already
// in such an order keeps it.
fn teaching_order(listings: [Listing], needs: [List<Int>]) -> List<Int> {
  claim if succeeds { is_permutation(result, range_list(0, listings.size)) }
  claim if succeeds {
    is_teaching_order(result, needs) and result.all_distinct(it => it)
  }

  var order = List<Int>(), waiting = List.filled_by(listings.size, position => position)
  while not waiting.is_empty() {
    invariant is_permutation(order + waiting, range_list(0, listings.size))

    next = waiting.find_where(position => needs[position].all(need => order.has(need)))
      else fail Mistake.circle(find_circle(waiting, needs).map(position => listings[position].name))

    order.push(waiting.remove(next))
  }

  order
}

spec fn is_teaching_order(order: [Int], needs: [List<Int>]) -> Bool {
  every at, position in order {
    0 <= position < needs.size and every need in needs[position] { order[..at].has(need) }
  }
}

// Each of these listings needs another of them, so following the needs has to come back to one.
fn find_circle(stuck: [Int], needs: [List<Int>]) -> List<Int> {
  var path = List<Int>(), position = stuck[0]
  loop {
    if path.find(position) is some(start) { return path[start..] + [position] }
    path.push(position)
    position = needs[position].first_where(need => stuck.has(need)) else panic("it isn't stuck")
  }
}
