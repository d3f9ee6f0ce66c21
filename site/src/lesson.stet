// What the student is looking at: a parse, one of its steps, and what the latest change to the
// table did. They're one value, so that no handler can put them out of step with each other.
import ./difference
import ./frames { Frame, are_frames_of, record }
import ./priorities { Priorities }
import ./run { Run, parse }
import ./tokens { Token }

// `earlier` is the parse as it was before the table last changed.
pub type Lesson {
  pub readonly run: Run,
  pub readonly frames: List<Frame>,
  pub readonly step: Size = 0,
  pub readonly earlier: Run? = none,
  pub readonly differing_step: Size? = none,
}
  claim are_frames_of(@frames, @run)
  claim @step < @frames.size
  claim match @earlier {
    some(before) =>
      identical(before.tokens, @run.tokens) and difference.is_first(@differing_step, before, @run)
    none => @differing_step is none
  }
  // The harm would be to say "No difference" when the tree has changed, or not to when it hasn't.
  claim if @earlier is some(before) and @run.outcome is :parsed(_) {
    (@differing_step is none) == (before.outcome == @run.outcome)
  }

pub fn Lesson.new(tokens: [Token], priorities: Priorities) -> Lesson {
  claim result.run.is_of(tokens, priorities) and result.step == 0 and result.earlier is none

  run = parse(tokens, priorities)
  Lesson { frames: record(run), run }
}

pub fn Lesson.go_to(edit self, wanted: Int) {
  claim @step == max(0, min(wanted, @run.moves.size))
  claim identical(self, Lesson { ..old self, step: @step })

  @step = wanted.clamp(0, @frames.size - 1)
}

// Jumps to the first step that differs, or stays where it is if none does.
pub fn Lesson.change_table(edit self, changed: Priorities) {
  claim @run.is_of(old @run.tokens, changed) and identical(@earlier, some(old @run))
  claim @step == (@differing_step else old @step)

  run = parse(@run.tokens, changed)
  differing_step = difference.differing_step(@run, run)
  self = Lesson {
    frames: record(run),
    run,
    step: differing_step else @step,
    earlier: @run,
    differing_step,
  }
}
