// A student's answers so far, in Practise.
import ./choices { Choice }

pub type Answer = choose(Choice) | show_me
pub type Mark = right | missed | shown

// `marks` has one for each step that's been made. `has_missed` and `reply` are about the step
// that's being asked. `made_before_change` is how many had been made when the table last changed.
pub type Attempt {
  pub readonly marks: List<Mark> = [],
  pub readonly has_missed: Bool = false,
  pub readonly reply: Text? = none,
  pub readonly made_before_change: Size = 0,
}
  claim @reply is none or @has_missed

pub fn Attempt.new() -> Attempt {
  claim result.marks.is_empty() and not result.has_missed

  Attempt {}
}

pub fn Attempt.refuse(edit self, reply: Text) {
  @has_missed = true
  @reply = reply
}

pub fn Attempt.accept(edit self, answer: Answer) {
  @marks.push(if @has_missed { :missed } else if answer is :show_me { :shown } else { :right })
  @has_missed = false
  @reply = none
}

// If the first step that differs has been made, it's lost with all that came after it.
pub fn Attempt.change_table(edit self, differing_step: Size?) {
  @reply = none
  @made_before_change = @marks.size
  if differing_step is some(step) and step <= @marks.size {
    @marks.truncate(step - 1)
    @has_missed = false
  }
}

// The steps that have this mark, in order. The first move is step 1.
pub fn Attempt.steps_marked(self, wanted: Mark) -> List<Int> {
  claim result.size == @marks.count(mark => mark == wanted)
  claim every step in result { 1 <= step <= @marks.size and @marks[step - 1] == wanted }
  claim every at in 1..result.size { result[at - 1] < result[at] }

  var steps = List<Int>()
  for at, mark in @marks {
    if mark == wanted { steps.push(at + 1) }
  }

  steps
}

pub fn Attempt.score(self) -> Text {
  claim result == "{@marks.count(mark => mark == :right)} of {@marks.size} right first time"

  "{@steps_marked(:right).size} of {@marks.size} right first time"
}
