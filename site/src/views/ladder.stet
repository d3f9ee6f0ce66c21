// The table of priorities, drawn as a ladder on which operators can be moved up and down.
import icons { Icon }
import extra/sortable
import ../priorities { Level, Operator, Preset, top_level }
import ../session
import ./sight/stillness

pub view Ladder() {
  <section class="panel padded">
    <h2>"Priorities"</h2>
    <p class="muted">
      "Higher levels bind tighter. Drag an operator, or change which way its level groups."
    </p>
    <div class="presets" role="group" aria-label="Ready-made tables">
      for preset in Preset.all {
        <button
          class="small"
          data-tip={preset.hint}
          aria-pressed={session.priorities.is_same_as(preset.priorities())}
          on.click={stillness.change_table_in_place(preset.priorities())}
        >
          {preset.label}
        </button>
      }
    </div>
    <Rungs/>
    <small class="muted">
      <code>"neg"</code>" is a minus used as a sign, as in "<code>"-4"</code>"."
    </small>
  </section>
}

view Rungs() {
  live rungs = List.filled_by(
    top_level,
    rung => Operator.all.filter(operator => session.priorities.level(operator) == level_of(rung)),
  )
  live board = sortable.board(
    @rungs,
    operator => operator,
    operator => operator.title,
    flow: :across,
    on.move: stillness.change_table_in_place(
      session.priorities.moved(value.id, level_of(value.to.list))
    ),
  )

  live hold = stillness.hold(@board.is_pressed, @board.holding is not none)

  <div class="rungs">
    for rung, operators in @rungs key rung {
      level = level_of(rung)
      <div class="rung" class.vacant={operators.is_empty()}>
        <span class="level">"{level}"</span>
        <sortable.Column
          class="operators"
          board={@board}
          index={rung}
          label="Level {level}"
          style.height={if @hold.rung_heights.get(rung) is some(height) { "{height}px" }}
        >
          view row(operator) {
            <b class.weighed={session.frame.weighs(operator)}>{operator.symbol}</b>
          }
        </sortable.Column>
        if not operators.is_empty() { <GroupingButton level={level}/> }
      </div>
    }
  </div>
}

view GroupingButton(level: Level) {
  grouping = session.priorities.grouping(level)

  <button
    class="small grouping"
    aria-label="Level {level} groups {grouping.name}"
    on.click={stillness.change_table_in_place(session.priorities.regrouped(level))}
  >
    match grouping {
      :left => { <Icon name={icons.arrow_left}/>"left" }
      :right => { "right"<Icon name={icons.arrow_right}/> }
    }
  </button>
}

// Rungs are counted down from the top.
fn level_of(rung: Int) -> Level { top_level - rung }
