// All that follows from a Ctrl-G. `ask` notes the design, `save_due` saves its guide once the plan
// has come, and the report then tells her what became of it. On leaving, `finish` waits for the
// guides that are still owed.
import io
import ./design { Design }
import ./guide
import ./guide_file
import ./plan
import ./planner { Answer, Planner }

pub data Paths { design: Path, guide: Path }

// What became of the guide for this design. It's late if she had pressed another key by then.
pub type Report { card: Design, text: Text, pub readonly is_late: Bool }

pub fn Report.message(self, current: Design) -> Text {
  if not @is_late or @card == current { return @text }
  "{@text}\nYou've changed the design since that Ctrl-G."
}

pub type GuideQueue {
  // The design at each Ctrl-G that's still waiting for its plan. The earliest is first.
  pub readonly owed: List<Design> = [],
  // She's only told about her last Ctrl-G.
  pub readonly report: Report? = none,
  // Whether she has pressed a key since then.
  has_moved_on: Bool = false,
}

pub fn GuideQueue.new() -> GuideQueue { GuideQueue {} }

pub fn GuideQueue.ask(edit self, card: Design) {
  @owed.push(card)
  (@report, @has_moved_on) = (none, false)
}

// A key might clear a late report before she saw it, so that stays until it's dismissed.
pub fn GuideQueue.note_key(edit self) {
  @has_moved_on = true
  if @report?.is_late == false { @dismiss_report() }
}

pub fn GuideQueue.dismiss_report(edit self) { @report = none }

// Saves the guides that were waiting for this answer.
pub fn GuideQueue.save_due(edit self, paths: Paths, answer: Answer) {
  while @owed.first() == answer.card {
    // A signal cancels the view, and would otherwise cancel this save with it.
    text = as_cleanup(() => @save_first(paths, answer))
    card = @owed.remove(0)
    if @owed.is_empty() { @report = Report { card, text, is_late: @has_moved_on } }
  }
}

// Returns what to tell her.
pub fn GuideQueue.save_first(self, paths: Paths, answer: Answer) -> Text {
  proved require @owed.first() == answer.card
  claim never uses files except [files.read, guide_file.save]

  // It's the guide for the design as it was at her Ctrl-G.
  claim before guide_file.save(path, text) {
    path == paths.guide
      and @owed.first() == answer.card
      and plan.make(answer.card) is :planned(made)
      and text == guide.text(made)
  }

  claim before guide_file.save(path, _) {
    last guide_file.is_same_place(path, other) returned false and other == paths.design
  }

  some(:planned(made)) =
    answer.outcome else return "There's nothing to rule yet, so no guide was saved."
  {
    if guide_file.is_same_place(paths.guide, paths.design) {
      return "The guide wasn't saved, since it would replace the design."
    }

    guide_file.save(paths.guide, guide.text(made))
  } catch e {
    return "The guide wasn't saved: {e}"
  }

  "Saved the ruling guide in {paths.guide.display()}"
}

// The screen has closed by now, so this reports on standard error.
pub fn GuideQueue.finish(edit self, paths: Paths, current: Design) {
  claim @owed.is_empty()

  if @owed.is_empty() { return }
  io.print_error("Still working on the guide…")
  while @owed.first() is some(card) {
    Planner.ask(card)
    planner.wait_for_answer()
    if Planner.latest() is some(answer) { @save_due(paths, answer) }
  }

  report = @report else panic("the last guide that was owed left a report")
  io.print_error(report.message(current))
}
