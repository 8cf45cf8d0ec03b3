// A plain version of the help line, written from SPEC.md and NOTES.md. It calls none of the
// server's code, and knows a mistake by its number instead of by its text.

pub const student_count = 9

pub type Stage = waiting | being_helped | visited

// `turn` counts the tickets that were opened before this one.
pub data Ask { mistake: Int, is_private: Bool, turn: Int, stage: Stage = :waiting }

pub data Model {
  asks: Map<Int, Ask> = Map(),  // by student
  turns: Int = 0,
  minutes_by_student: List<Int> = List.filled(student_count, 0),
  minutes_by_mistake: Map<Int, Int> = Map(),
  class_list: List<Int>? = none,
}

pub fn Model.is_kept_out(self, student: Int) -> Bool {
  @class_list is some(listed) and not listed.has(student)
}

pub fn Model.ask(edit self, student: Int, mistake: Int, is_private: Bool) -> Bool {
  if @is_kept_out(student) or @asks.has(student) { return false }
  @asks[student] = Ask { mistake, is_private, turn: @turns }
  @turns += 1
  @minutes_by_mistake.get_or_insert(mistake, 0) += 0
  true
}

pub fn Model.queue(self) -> List<Int> {
  waiting = @asks.keys().filter(student => @asks[student].stage is :waiting)
  waiting.sorted_by(student => (@minutes_by_student[student], @asks[student].turn))
}

pub fn Model.start_visit(edit self) -> List<Int> {
  queue = @queue()
  first = queue.first() else return []
  wanted = copy @asks[first]
  alike = queue.filter(
    student => @asks[student].mistake == wanted.mistake and not @asks[student].is_private
  )
  group: List<Int> = if wanted.is_private { [first] } else { copy alike.first_items(6) }
  for student in group { @asks[student].stage = :being_helped }
  group
}

// Deals the minutes out one at a time, as if they were cards.
pub fn Model.finish_visit(edit self, group: [Int], minutes: Int) {
  for minute in 0..minutes {
    student = group[minute % group.size]
    @minutes_by_student[student] += 1
    @minutes_by_mistake[@asks[student].mistake] += 1
  }

  for student in group { @asks[student].stage = :visited }
}

pub fn Model.answer(edit self, student: Int, is_unstuck: Bool) -> Bool {
  if @asks.get(student)?.stage != :visited { return false }
  if is_unstuck { _ = @asks.swap_remove(student) } else { @asks[student].stage = :waiting }
  true
}

pub fn Model.withdraw(edit self, student: Int) -> Bool {
  if @asks.get(student)?.stage is none | some(:being_helped) { return false }
  _ = @asks.swap_remove(student)
  true
}
