// The state of the interface, and what the trainee can do to it.
import ./ballast
import ./limits
import ./loader { works_several_holds }
import ./plan { Plan, Stage, StageNumber, is_same_before }
import ./practice { exercises }
import ./pumping { is_sound_ballast }
import ./sheet { Refusal, Sheet }
import ./ship { compartment_count }
import ./specs/edits { cell_takes, has_grain_swapped, has_one_cell_set }
import ./timing { has_shortest_hours }
import ./words

// A plan with other ballast, from this stage on.
pub data Proposal { plan: Plan, first_stage: StageNumber }

pub type Mode =
  | browsing
  | typing(Text)         // what has been typed into the selected cell, and isn't in the plan yet
  | reviewing(Proposal)  // which is shown in place of the plan
  | reading_help
  | confirming_quit

pub type App {
  pub readonly sheet: Sheet,
  pub readonly mode: Mode = :browsing,
  // A message that lasts until the next key.
  pub readonly notice: Text = "",
  // The sheet before each change, oldest first.
  history: List<Frozen<Sheet>> = [],
}
  // What's under review is the proposal for the plan as it now stands.
  claim if @mode is :reviewing(proposal) {
    ballast.propose(@sheet.plan, @sheet.job(), proposal.first_stage) returns made
      and proposal.plan == made
  }
  claim if @mode is :reviewing(proposal) { is_sound_ballast(proposal.plan, @sheet.plan) }
  claim if @mode is :reviewing(proposal) {
    is_same_before(proposal.first_stage, proposal.plan, @sheet.plan)
  }
  // Until that's accepted or dropped, nothing else changes the plan.
  claim every method except [accept_proposal] {
    if old @mode is :reviewing(_) { @sheet.plan == old @sheet.plan }
  }
  // These are the only ways to change the plan. The claims on each say what it does.
  claim every method except [
    change,
    undo,
    finish_entry,
    move_selection,
    clear_cell,
    add_stage,
    remove_stage,
    move_grain,
    set_shortest_hours,
    next_exercise,
    accept_proposal,
  ] { @sheet.plan == old @sheet.plan }
  // Every change to the plan can be undone, and none that could be is forgotten.
  claim every method except [undo] {
    if @history.size == (old @history).size {
      @history == old @history and @sheet.plan == old @sheet.plan
    } else {
      @history == old @history + [Frozen.of(old @sheet)]
    }
  }
  // Undo always undoes something: only a change to an entry or of practice plan is added to it.
  claim every method except [undo] {
    if @sheet.plan == old @sheet.plan and @sheet.exercise == old @sheet.exercise {
      @history == old @history
    }
  }

pub fn App.new() -> App { App { sheet: Sheet.new(0) } }

pub fn App.clear_notice(edit self) { @notice.clear() }

// Every change to the plan comes through here, so that it can be undone. Returns false if the
// change was refused, as any is under a proposal, which would be out of date.
fn App.change(edit self, apply: fn(edit Sheet) fails Refusal) -> Bool {
  if @mode is :reviewing(_) { return false }
  var changed = @sheet
  apply(edit changed) catch refusal {
    @notice = refusal.message
    return false
  }

  // If only the selection has moved, there's nothing to undo.
  if changed.plan != @sheet.plan or changed.exercise != @sheet.exercise {
    @history.push(Frozen.of(@sheet))
  }

  @sheet = changed
  true
}

pub fn App.undo(edit self) {
  claim if old @mode is not :reviewing(_) and (old @history).last() is some(earlier) {
    Frozen.of(@sheet) == earlier and old @history == @history + [earlier]
  } else {
    @sheet == old @sheet and @history == old @history
  }

  if @mode is :reviewing(_) { return }
  earlier = @history.pop() else return @notice.add("There's nothing to undo.")
  @sheet = earlier.into_owned()
}

pub fn App.show_help(edit self) { @mode = :reading_help }

pub fn App.ask_to_quit(edit self) {
  claim identical(self, App { ..old self, mode: :confirming_quit })

  @mode = :confirming_quit
}

// Drops an entry or a proposal, or goes back from the help or the question about quitting.
pub fn App.cancel(edit self) {
  claim identical(self, App { ..old self, mode: :browsing })

  @mode = :browsing
}

// The trainee may not have meant this key as Esc, so it says what was lost.
pub fn App.drop_for_unused_key(edit self) {
  claim identical(self, App { ..old self, mode: :browsing, notice: @notice })

  lost = if @mode is :reviewing(_) { "proposal" } else { "entry" }
  @notice = "That key isn't used here, and counts as Esc, so the {lost} was dropped."
  @cancel()
}

// A space doesn't begin an entry, since there would be nothing to see.
pub fn App.type_text(edit self, text: Str) {
  if edit @mode is :typing(entry) {
    entry.add(text)
  } else if not text.is_blank() {
    @mode = :typing(text)
  }
}

pub fn App.erase_char(edit self) {
  if edit @mode is :typing(entry) and entry.char_count() > 1 { _ = entry.pop() } else { @cancel() }
}

// An entry that's refused stays, to be corrected.
pub fn App.finish_entry(edit self) {
  claim if old @mode is :typing(typed) and @mode is :browsing {
    typed.to_int() is some(number) and has_one_cell_set(@sheet.plan, old @sheet, number)
  } else {
    @sheet == old @sheet
  }

  claim if old @mode is :typing(typed) {
    (@mode is :browsing) == (typed.to_int() is some(number) and cell_takes(old @sheet, number))
  }

  :typing(typed) = @mode else return
  number = typed.to_int() else return @notice.add("Type a whole number, such as 6000 or -500.")
  if @change((edit sheet) => sheet.set_cell(number)) { @mode = :browsing }
}

pub fn App.clear_cell(edit self) {
  claim if @mode is not :reviewing(_) and cell_takes(old @sheet, 0) {
    has_one_cell_set(@sheet.plan, old @sheet, 0)
  } else {
    @sheet == old @sheet
  }

  _ = @change((edit sheet) => sheet.set_cell(0))
}

pub fn App.add_stage(edit self) {
  spec was = old @sheet
  claim @sheet.plan.start == was.plan.start
  claim if @mode is not :reviewing(_) {
    @sheet.plan.stages
      == was.plan.stages[..was.row]
        + [Stage { hours: 6, moves: [0; 8] }]
        + was.plan.stages[was.row..]
  }

  _ = @change((edit sheet) => sheet.add_stage())
}

pub fn App.remove_stage(edit self) {
  spec was = old @sheet
  claim @sheet.plan.start == was.plan.start
  claim @sheet.plan.stages
    == if @mode is :reviewing(_) or was.row == 0 {
      was.plan.stages
    } else {
      was.plan.stages[..was.row - 1] + was.plan.stages[was.row..]
    }

  _ = @change((edit sheet) => sheet.remove_stage())
}

pub fn App.move_grain(edit self, rows: Int) {
  spec was = old @sheet
  claim if @mode is not :reviewing(_)
      and 1 <= was.row
      and 1 <= was.row + rows <= was.plan.stages.size {
    has_grain_swapped(@sheet.plan, was.plan, was.row, was.row + rows)
  } else {
    @sheet == was
  }

  _ = @change((edit sheet) => sheet.move_grain(rows))
}

pub fn App.set_shortest_hours(edit self) {
  spec was = old @sheet
  claim @sheet == Sheet { ..was, plan: @sheet.plan }
  claim if @mode is :reviewing(_) or (any stage in was.plan.stages { works_several_holds(stage) }) {
    @sheet == was
  } else {
    has_shortest_hours(@sheet.plan, was.plan)
  }

  _ = @change((edit sheet) => sheet.set_shortest_hours())
}

pub fn App.next_exercise(edit self) {
  claim @mode is :reviewing(_) or @sheet.plan == exercises[@sheet.exercise].plan

  if @change((edit sheet) => sheet = Sheet.new((sheet.exercise + 1) % exercises.size)) {
    @notice = "This is another practice plan. Press u to get the last one back."
  }
}

pub fn App.propose_ballast(edit self, first_stage: StageNumber = 1) {
  claim @sheet == old @sheet and @history == old @history
  claim if ballast.propose(@sheet.plan, @sheet.job(), first_stage) returns made
      and made != @sheet.plan {
    @mode == :reviewing(Proposal { plan: made, first_stage })
  } else {
    @mode == old @mode
  }

  rows = limits.conditions(@sheet.plan)
  proposal = ballast.propose(@sheet.plan, @sheet.job(), first_stage) catch obstacle {
    @notice = words.cannot_propose(obstacle, rows)
    return
  }

  if proposal != @sheet.plan {
    @mode = :reviewing(Proposal { plan: proposal, first_stage })
  } else {
    @notice = words.no_proposal(rows, first_stage)
  }
}

// On the start, which no proposal changes, it begins at stage 1.
pub fn App.propose_ballast_from_selection(edit self) {
  spec first_stage = if old @sheet.row == 0 { 1 } else { old @sheet.row }
  claim @sheet == old @sheet and @history == old @history
  claim if ballast.propose(@sheet.plan, @sheet.job(), first_stage) returns made
      and made != @sheet.plan {
    @mode == :reviewing(Proposal { plan: made, first_stage })
  } else {
    @mode == old @mode
  }

  // The start and the stages above the selection are shown as entered, and Enter takes what's
  // shown.
  claim if old @mode is not :reviewing(_) {
    @shown_sheet().plan.start == @sheet.plan.start and every row in 1..@sheet.row {
      @shown_sheet().plan.stages.get(row - 1) == @sheet.plan.stages.get(row - 1)
    }
  }

  @propose_ballast(max(@sheet.row, 1))
}

pub fn App.accept_proposal(edit self) {
  claim @sheet.plan == (old self).shown_sheet().plan
  claim if old @mode is :reviewing(_) { is_sound_ballast(@sheet.plan, old @sheet.plan) }

  :reviewing(proposal) = replace(edit @mode, :browsing) else return
  _ = @change((edit sheet) => sheet.plan = proposal.plan)
}

// The sheet, with a proposal in place of its plan while there is one.
pub fn App.shown_sheet(self) -> Sheet {
  if @mode is :reviewing(proposal) { Sheet { ..@sheet, plan: proposal.plan } } else { @sheet }
}

// Moving finishes an entry, as in a spreadsheet. The selection stops at the table's edges.
pub fn App.move_selection(edit self, rows: Int, columns: Int) {
  claim if old @mode is :typing(typed) and @mode is :browsing {
    typed.to_int() is some(number) and has_one_cell_set(@sheet.plan, old @sheet, number)
  } else {
    @sheet.plan == old @sheet.plan and @mode == old @mode
  }

  @finish_entry()
  if @mode is :typing(_) { return }
  @sheet.row = (@sheet.row + rows).clamp(0, @sheet.plan.stages.size)
  @sheet.column = (@sheet.column + columns).clamp(0, compartment_count)
}
