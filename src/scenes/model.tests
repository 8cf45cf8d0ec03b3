// A plain version of the help line, written from SPEC.md and NOTES.md. It calls none of the
// server's code, and knows a mistake by its number instead of by its text. Its time passes
// in whole minutes.

pub const student_count = 9

// A student sits at the desk that their number leaves over, so most desks have two.
pub const desk_count = 5

pub type Stage = waiting | being_helped | visited

// `turn` counts the tickets that were opened before this one, and `stretch` the minutes since it
// last joined the queue.
pub data Ask {
  mistake: Int,
  is_private: Bool,
  turn: Int,
  stage: Stage = :waiting,
  stretch: Int = 0,
}

pub data Visit {
  listed: List<Int>,
  in_usual_order: List<Int>,  // those that it began with
  added: List<Int> = [],
  is_out_of_turn: Bool,
}

pub data Model {
  asks: Map<Int, Ask> = Map(),  // by student
  turns: Int = 0,
  minutes_by_student: List<Int> = List.filled(student_count, 0),
  minutes_by_mistake: Map<Int, Int> = Map(),
  class_list: List<Int>? = none,
  limit_seconds: Int? = none,
  last_was_out_of_turn: Bool = false,
  out_of_turn_visits: Int = 0,
  longest_wait_by_mistake: Map<Int, Int> = Map(),
}

pub fn Model.pass_minute(edit self) {
  for student in @queue() {
    @asks[student].stretch += 1
    Ask { mistake, stretch, .. } = copy @asks[student]
    @longest_wait_by_mistake[mistake] = max(@longest_wait_by_mistake[mistake], stretch)
  }
}

pub fn Model.is_kept_out(self, student: Int) -> Bool {
  @class_list is some(listed) and not listed.has(student)
}

pub fn Model.ask(edit self, student: Int, mistake: Int, is_private: Bool) -> Bool {
  if @is_kept_out(student) or @asks.has(student) { return false }
  @asks[student] = Ask { mistake, is_private, turn: @turns }
  @turns += 1
  @minutes_by_mistake.get_or_insert(mistake, 0) += 0
  @longest_wait_by_mistake.get_or_insert(mistake, 0) += 0
  true
}

pub fn Model.queue(self) -> List<Int> {
  waiting = @asks.keys().filter(student => @asks[student].stage is :waiting)
  waiting.sorted_by(student => (@minutes_by_student[student], @asks[student].turn))
}

pub fn Model.is_overdue(self, student: Int) -> Bool {
  @limit_seconds is some(limit) and 60 * @asks[student].stretch >= limit
}

pub fn Model.next_student(self) -> Int? {
  queue = @queue()
  overdue = queue.filter(student => @is_overdue(student)).sorted_by(student => @asks[student].turn)
  if overdue.is_empty() or @last_was_out_of_turn { queue.first() } else { overdue[0] }
}

pub fn Model.start_visit(edit self) -> Visit? {
  (queue, first) = (@queue(), try @next_student())
  wanted = copy @asks[first]
  alike = queue.filter(
    student => student != first
      and @asks[student].mistake == wanted.mistake
      and not @asks[student].is_private
  )
  var listed: List<Int> = [first]
  if not wanted.is_private { listed.extend(alike.first_items(5)) }
  for student in listed { @asks[student].stage = :being_helped }
  is_out_of_turn = first != queue[0]
  @last_was_out_of_turn = is_out_of_turn
  Visit { listed, in_usual_order: queue.filter(student => listed.has(student)), is_out_of_turn }
}

// Returns the code of the refusal, if there is one.
pub fn Model.add(edit self, edit visit: Visit, desk: Int) -> Text? {
  if visit.listed.size == 6 { return "visit_full" }
  at_desk = @queue().filter(student => student % desk_count == desk)
  newcomer = at_desk.first() else return "nobody_waiting"
  if @asks[visit.listed[0]].is_private { return "private_visit" }
  if @asks[newcomer].is_private { return "private_ticket" }
  @asks[newcomer].stage = :being_helped
  visit.listed.push(newcomer)
  visit.added.push(newcomer)
  none
}

// Deals the minutes out one at a time, as if they were cards.
pub fn Model.finish_visit(edit self, visit: Visit, minutes: Int) {
  group = visit.in_usual_order + visit.added
  for minute in 0..minutes {
    student = group[minute % group.size]
    @minutes_by_student[student] += 1
    @minutes_by_mistake[@asks[student].mistake] += 1
  }

  for student in group { @asks[student].stage = :visited }
  if visit.is_out_of_turn { @out_of_turn_visits += 1 }
}

pub fn Model.answer(edit self, student: Int, is_unstuck: Bool) -> Bool {
  if @asks.get(student)?.stage != :visited { return false }
  if is_unstuck {
    _ = @asks.swap_remove(student)
  } else {
    @asks[student] = Ask { ..@asks[student], stage: :waiting, stretch: 0 }
  }

  true
}

pub fn Model.withdraw(edit self, student: Int) -> Bool {
  if @asks.get(student)?.stage is none | some(:being_helped) { return false }
  _ = @asks.swap_remove(student)
  true
}
