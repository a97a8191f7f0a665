// Works out plans on another thread, so that no key and no save has to wait for one.
import cores
import tasks
import ./design { Design }
import ./plan { Outcome }

// A plan arrives some time after it's asked for, so it comes with the design that it's for.
pub type Answer {
  pub readonly card: Design,
  // This is none if the layout crashed.
  pub readonly outcome: Outcome?,
}
  claim @outcome is none or @outcome == plan.make(@card)

pub fn Answer.new(card: Design) -> Answer {
  claim identical(result.card, card)

  Answer { card, outcome: plan.make(card) }
}

const asked = tasks.Notify.new()
pub const answered = tasks.Notify.new()

pub shared port Planner = Board { ask, latest, unanswered, post }

pub type Board { wanted: Design? = none, answer: Frozen<Answer>? = none }

pub fn Board.new() -> Board { Board {} }

// Any design that was asked for before is given up.
fn Board.ask(edit self, card: Design) {
  if @wanted == card { return }
  @wanted = card
  asked.wake_all()
}

fn Board.latest(self) -> Frozen<Answer>? { @answer }

fn Board.unanswered(self) -> Design? {
  if @answer?.card == @wanted { none } else { @wanted }
}

fn Board.post(edit self, take answer: Frozen<Answer>) {
  @answer = answer
  answered.wake_all()
}

// Returns none if it's canceled.
pub fn on_another_thread(card: Design) -> Frozen<Answer>? {
  cores.compute(() => Frozen.of(Answer(card)))
}

// A layout that panics or runs out of memory mustn't end the editor, which may have keys to save.
fn contained(card: Design, work_out: concurrent fn(Design) -> Frozen<Answer>?) -> Frozen<Answer>? {
  tasks.isolated(() => work_out(card)) catch tasks.StopReport(_) {
    Frozen.of(Answer { card, outcome: none })
  }
}

// Answers whichever design was asked for last, until it's canceled.
pub fn work(work_out: concurrent fn(Design) -> Frozen<Answer>?) {
  while asked.wait_for_item(() => Planner.unanswered()) is :ok(card) {
    found = tasks.cancel_when(
      () => contained(card, work_out),
      () => {
        _ = asked.wait_until(forever, () => Planner.unanswered() != card)
      },
    )
    if found is some(answer) { Planner.post(answer) }
  }
}

pub fn wait_for_answer() {
  _ = answered.wait_until(forever, () => Planner.unanswered() is none)
}
