// A model of the spec, which calls none of the program's code. A set of skills is a list of Bools,
// and a child's possibilities are worked out afresh from the entries each time.

pub type Child = ana | luis | killa | inti
pub type Skill = Int where 0 <= it < 40
pub type Step = answer(Bool) | choose(Skill, Bool) | learn(Skill) | undo | pause | switch_to(Child)
type Entry = verdict(Int, Bool) | learned(Int)

pub fn Step.typed(self) -> Text {
  match self {
    :answer(is_known) => if is_known { "y\n" } else { "n\n" }
    :choose(skill, is_known) => "{if is_known { "y" } else { "n" }} {skill + 1}\n"
    :learn(skill) => "+ {skill + 1}\n"
    :undo => "u\n"
    :pause => "p\n"
    :switch_to(child) => "p\n{child.name}\n"
  }
}

// Keeps a chosen skill among the first `count`.
pub fn Step.within(self, count: Int) -> Step {
  match self {
    :choose(skill, is_known) => :choose(skill % count, is_known)
    :learn(skill) => :learn(skill % count)
    else => self
  }
}

// A skill is named by its number, and only needs earlier ones.
pub type Model {
  needs: List<List<Int>>,
  sets: List<List<Bool>>,
  entries: Map<Child, List<Entry>> = Map(),
  current: Child? = none,
  is_paused: Bool = false,
}

pub fn Model.new(needs: [List<Int>]) -> Model {
  var sets: List<List<Bool>> = [[]]
  for listed in needs {
    able = sets.filter(set => listed.all(need => set[need]))
    sets = sets.map(set => set + [false]) + able.map(set => set + [true])
  }

  Model { needs, sets }
}

pub fn Model.file(self) -> Text {
  @skills().map(skill => "{skill}: {numbers(@needs[skill])}\n").join("")
}

pub fn Model.take_step(edit self, step: Step) {
  if step is :switch_to(next) {
    _ = @entries.get_or_insert(next, [])
    (@current, @is_paused) = (next, false)
  }

  child = @current else return
  match step {
    :switch_to(_) => {}
    :answer(is_known) => if @question() is some(skill) {
      @entries[child].push(:verdict(skill, is_known))
    }
    :choose(skill, is_known) => if @question() is not none and @unsettled(child).has(skill) {
      @entries[child].push(:verdict(skill, is_known))
    }
    :learn(skill) => if skill < @needs.size and not @known(child).has(skill) {
      @entries[child].push(:learned(skill))
      @is_paused = false
    }
    :pause => @is_paused = true
    :undo => {
      @is_paused = false
      if @entries[child].pop() is none {
        @entries.retain((other, _) => other != child)
        @current = none
      }
    }
  }
}

fn Model.skills(self) -> List<Int> { List.filled_by(@needs.size, skill => skill) }

fn Model.possible(self, child: Child) -> List<List<Bool>> {
  var sets = copy @sets
  for entry in @entries[child] {
    match entry {
      :verdict(skill, is_known) => sets.retain(set => set[skill] == is_known)
      :learned(skill) => sets = Set.of(sets.map(set => @with_learned(set, skill))).keys()
    }
  }

  sets
}

// Whichever set the child had, it gains the skill and all that the skill builds on.
fn Model.with_learned(self, set: [Bool], skill: Int) -> List<Bool> {
  var gained = copy set
  if set[skill] { return gained }
  for need in @needs[skill] { gained = @with_learned(gained, need) }
  gained[skill] = true
  gained
}

fn having(sets: [List<Bool>], skill: Int) -> Int { sets.count(set => set[skill]) }

fn Model.question(self) -> Int? {
  sets = @possible(try @current)
  if @is_paused or sets.size == 1 { return none }
  @skills().min_by(skill => (2 * having(sets, skill) - sets.size).abs())
}

pub fn Model.prompt(self) -> Text? {
  (child, skill) = (try @current, try @question())
  sets = @possible(child)
  split = "{having(sets, skill)} of {sets.size} possibilities have it"
  "Does {child.name} know \"{skill}\"? (y/n; {split})"
}

fn Model.known(self, child: Child) -> List<Int> {
  sets = @possible(child)
  @skills().filter(skill => sets.all(set => set[skill]))
}

fn Model.unsettled(self, child: Child) -> List<Int> {
  sets = @possible(child)
  @skills().filter(skill => 0 < having(sets, skill) < sets.size)
}

fn Model.ready(self, child: Child) -> List<Int> {
  sets = @possible(child)
  @skills()
    .filter(skill => sets.all(set => not set[skill] and @needs[skill].all(need => set[need])))
}

pub fn Model.report(self, lesson: Int?) -> Text {
  if @entries.is_empty() { return "\nNobody was tested.\n" }

  pupils = @entries.keys().map(child => @about(child)).join("")
  "\nWHAT EACH PUPIL KNOWS\n{pupils}\nGROUPS THAT CAN LEARN TOGETHER\n{@groups(lesson)}"
}

fn Model.about(self, child: Child) -> Text {
  (known, unsettled) = (@known(child), @unsettled(child))
  furthest = known.filter(skill => not known.any(other => @needs[other].has(skill)))
  at_least = if unsettled.is_empty() { "" } else { "at least " }
  "{child.name} knows {at_least}{known.size} of {@needs.size.with_noun("skill", "skills")}.\n"
    + line("  Knows up to", numbers(furthest))
    + line("  Ready to learn", numbers(@ready(child)))
    + line("  Not settled", numbers(unsettled))
}

fn Model.groups(self, lesson: Int?) -> Text {
  ready = Map.of(@entries.keys(), child => (child, @ready(child)))
  var left = @entries.keys(), text = ""
  if lesson is some(skill) {
    attending = left.filter(child => ready[child].has(skill))
    text = if attending.is_empty() {
      "No group for today's lesson: {skill}\n"
    } else {
      line("{skill}", names(attending))
    }

    left.retain(child => not attending.has(child))
  }

  while left.any(child => not ready[child].is_empty()) {
    best = @skills().min_by(skill => -left.count(child => ready[child].has(skill)))
      else panic("there are no skills")
    text.add(line("{best}", names(left.filter(child => ready[child].has(best)))))
    left.retain(child => not ready[child].has(best))
  }

  finished = left.filter(child => @known(child).size == @needs.size)
  text
    + line("No group, since every skill is known", names(finished))
    + line("No group until more is asked", names(left.filter(child => not finished.has(child))))
}

fn line(label: Str, list: Str) -> Text {
  if list.is_empty() { "" } else { "{label}: {list}\n" }
}

fn numbers(skills: [Int]) -> Text { skills.map(skill => "{skill}").join(", ") }

fn names(children: [Child]) -> Text { children.map(child => child.name).join(", ") }
