// What the student is looking at: a parse, one of its steps, what the latest change to the table
// did, and their answers. They're one value, so that no handler can put them out of step with each
// other.
import ./attempt { Answer, Attempt, Mark }
import ./choices { choice_for }
import ./difference
import ./frames { Frame, are_frames_of, record }
import ./priorities { Priorities }
import ./replies
import ./run { Run, parse }
import ./tokens { Token }

// `opening` stands in for a reason at step 0, which has no move.
pub table Mode | label: Str | opening: Str {
  watch        | "Watch"    | "Press Play or Next to move the first token. Dotted lines show where branches will grow."
  practise     | "Practise" | "You make the moves. Look at the next token and the top of the stack, and choose."
}

// `earlier` is the parse as it was before the table last changed. Only Practise has an `attempt`.
pub type Lesson {
  pub readonly run: Run,
  pub readonly frames: List<Frame>,
  pub readonly step: Size = 0,
  pub readonly earlier: Run? = none,
  pub readonly differing_step: Size? = none,
  pub readonly attempt: Attempt? = none,
}
  claim are_frames_of(@frames, @run)
  claim @step < @frames.size
  claim match @earlier {
    some(before) =>
      identical(before.tokens, @run.tokens) and difference.is_first(@differing_step, before, @run)
    none => @differing_step is none
  }
  // The harm would be to say "No difference" when the tree has changed, or not to when it hasn't.
  claim if @earlier is some(before) and @run.outcome is :parsed(_) {
    (@differing_step is none) == (before.outcome == @run.outcome)
  }
  // The harm would be to show a step that the student hasn't made.
  claim if @attempt is some(mine) { @step <= mine.marks.size <= @run.moves.size }

pub fn Lesson.new(tokens: [Token], priorities: Priorities, mode: Mode = :watch) -> Lesson {
  claim result.run.is_of(tokens, priorities) and result.step == 0 and result.earlier is none
  claim result.mode() == mode
  claim if result.attempt is some(mine) { mine.marks.is_empty() and not mine.has_missed }

  run = parse(tokens, priorities)
  Lesson { frames: record(run), run, attempt: if mode is :practise { Attempt() } else { none } }
}

pub fn Lesson.mode(self) -> Mode {
  if @attempt is none { :watch } else { :practise }
}

// The furthest step that can be looked at.
pub fn Lesson.last_step(self) -> Size { @attempt?.marks.size else @run.moves.size }

pub fn Lesson.is_asking(self) -> Bool {
  claim result == (@attempt is some(mine) and @step == mine.marks.size and @step != @run.moves.size)

  @attempt is not none and @step == @last_step() and @step < @run.moves.size
}

// Whether the student has made the last step, be it Finish or Stop, whichever step is showing.
pub fn Lesson.is_attempt_over(self) -> Bool { @attempt?.marks.size == @run.moves.size }

// The first step that differs, unless that would tell of one that the student hasn't come to.
pub fn Lesson.known_difference(self) -> Size? {
  claim result == @differing_step or (result is none and @attempt is not none)

  step = try @differing_step
  answers = @attempt else return step
  if step <= max(answers.marks.size, answers.made_before_change) { step } else { none }
}

pub fn Lesson.go_to(edit self, wanted: Int) {
  claim @step
    == max(0, min(wanted, if @attempt is some(mine) { mine.marks.size } else { @run.moves.size }))
  claim identical(self, Lesson { ..old self, step: @step })

  @step = wanted.clamp(0, @last_step())
}

pub fn Lesson.answer(edit self, given: Answer) {
  // An answer never changes the parse, so the step that it makes is the one that Watch shows.
  claim identical(self, Lesson { ..old self, step: @step, attempt: @attempt })
  claim @mode() == old @mode()
  claim if not old @is_asking() { identical(self, old self) }
  claim if old @is_asking() and old @attempt is some(before) and @attempt is some(after) {
    if given is :choose(choice) and choice != choice_for(@run.moves[old @step]) {
      @step == old @step
        and after.marks == before.marks
        and after.has_missed
        and after.reply == some(replies.reply(choice, @run.moves[@step], @run.yards[@step]))
    } else {
      @step == old @step + 1
        and after.marks == before.marks + [mark_of_first(before.has_missed, given)]
        and not after.has_missed
    }
  }

  // The harm would be for an answer to let slip that a later step differs.
  claim @known_difference() == old @known_difference() or @known_difference() == some(@step)

  if not @is_asking() { return }
  var answers = @attempt else never
  due = @run.moves[@step]
  if given is :choose(choice) and choice != choice_for(due) {
    answers.refuse(replies.reply(choice, due, @run.yard_after(@step)))
  } else {
    answers.accept(given)
    @step += 1
  }

  @attempt = answers
}

// A step's mark comes from its first answer, which was the last unless there was a wrong one.
spec fn mark_of_first(was_wrong: Bool, last: Answer) -> Mark {
  match (was_wrong, last) {
    (true, _) => :missed
    (false, :choose(_)) => :right
    (false, :show_me) => :shown
  }
}

pub fn Lesson.end_attempt(edit self) {
  claim identical(self, Lesson { ..old self, attempt: none })

  @attempt = none
}

// Watch jumps to the first step that differs, and Practise asks for it again if it's been made.
// Otherwise the step stays where it is.
pub fn Lesson.change_table(edit self, changed: Priorities) {
  claim @run.is_of(old @run.tokens, changed) and identical(@earlier, some(old @run))
  claim @mode() == old @mode()
  claim if @attempt is none { @step == (@differing_step else old @step) }
  claim if old @attempt is some(before) and @attempt is some(after) {
    after.reply is none
      and if @differing_step is some(first) and first <= before.marks.size {
        @known_difference() == some(first)
          and @step == first - 1
          and @is_asking()
          and after.marks == before.marks[..first - 1]
          and not after.has_missed
      } else {
        @known_difference() is none
          and @step == old @step
          and after.marks == before.marks
          and after.has_missed == before.has_missed
      }
  }

  // The harm would be to keep a mark for a move that the new table doesn't make.
  claim if @attempt is some(after) {
    every at in 0..after.marks.size { @run.moves[at] == (old @run).moves[at] }
  }

  run = parse(@run.tokens, changed)
  differing_step = difference.differing_step(@run, run)
  var answers = copy @attempt
  var step = differing_step else @step
  if edit answers is some(mine) {
    mine.change_table(differing_step)
    step = if mine.marks.size < @last_step() { mine.marks.size } else { @step }
  }

  self = Lesson { frames: record(run), run, step, earlier: @run, differing_step, attempt: answers }
}
