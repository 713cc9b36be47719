// How a controller ends all of a report or some of its stretches. One that has begun is cleared,
// and one that hasn't is cancelled.
import calls
import calls { Seen }
import locale
import widgets/dialog { AlertDialog }
import widgets/toasts
import ../../share/network { Network }
import ../../share/problems { Problem, too_late_to_cancel }
import ../../share/track { Stretch }
import ../../src/reports
import ./problem_parts { ProblemText, report_label }

pub table Ending | verb: Str {
  clear          | "Clear"
  cancel         | "Cancel"
}

// A cancelling doesn't turn into a clearing if the closure begins while this is open.
pub view EndDialog(network: Network, problem: Problem, ending: Ending, on.close) {
  var left_out = Set<Stretch>()
  live chosen = problem.stretches.filter(it => not @left_out.has(it))
  live decision = calls.deciding_on(problem)

  fn cancel() {
    if not network.is_coming(problem) { fail calls.invalid(too_late_to_cancel) }
    count = @chosen.size
    await Server.reports.cancel(@decision.seen, @chosen)
    toasts.show("Cancelled {count.with_noun("stretch", "stretches")}.")
  }

  <AlertDialog class="report-dialog" aria-label="{ending.verb} stretches" on.close={on.close()}>
    <form
      on.submit={
        match ending {
          :clear => await clear(network, @decision.seen, @chosen)
          :cancel => await cancel()
        }

        await on.close()
      }
    >
      <h2>"{ending.verb} stretches"</h2>
      <ProblemText network={network} problem={problem}/>
      <fieldset class="stretch-boxes">
        <label>
          <input
            type="checkbox"
            checked={@chosen.size == problem.stretches.size}
            on.change={@left_out = if checked { Set() } else { Set.of(problem.stretches) }}
          />
          "All of them"
        </label>
        for stretch in problem.stretches key stretch.in_id_order() {
          is_chosen = not @left_out.has(stretch)
          <div class="row">
            <label>
              <input
                type="checkbox"
                checked={is_chosen}
                on.change={
                  if checked {
                    _ = @left_out.swap_remove(stretch)
                  } else {
                    _ = @left_out.add(stretch)
                  }
                }
              />
              {network.stretch_name(stretch)}
            </label>
            if is_chosen and ending is :clear {
              <small class="muted">{outcome_of_clearing(network, stretch)}</small>
            }
          </div>
        }
      </fieldset>
      <footer>
        <button type="button" on.click={on.close()}>"Back"</button>
        <button class="primary">
          "{ending.verb} {@chosen.size.with_noun("stretch", "stretches")}"
        </button>
      </footer>
    </form>
  </AlertDialog>
}

// This is for a report on one stretch. `dialog.confirm` would keep the words that it opened with,
// while other reports came and went.
pub view ClearQuestion(network: Network, problem: Problem, on.accept, on.close) {
  <AlertDialog
    class="confirm"
    aria-labelledby="clear-title"
    aria-describedby="clear-outcome"
    on.close={on.close()}
  >
    <h2 id="clear-title">
      "Clear {report_label(network, problem.details.cause, problem.stretches)}?"
    </h2>
    <p id="clear-outcome" aria-live="polite">
      "The stretch {outcome_of_clearing(network, problem.stretches[0])}."
    </p>
    <div class="confirm-buttons">
      <button type="button" autofocus on.click={on.close()}>"Cancel"</button>
      <button type="button" class="primary" on.click={on.accept()}>"Clear it"</button>
    </div>
  </AlertDialog>
}

fn outcome_of_clearing(network: Network, stretch: Stretch) -> Text {
  outcome_text(network.problems_at(stretch).size - 1)
}

fn outcome_text(other_reports: Int) -> Text {
  match other_reports {
    0 => "reopens"
    1 => "stays closed until 1 other report is cleared"
    else => "stays closed until {other_reports} other reports are cleared"
  }
}

// Another report may have come in since the question, so this goes by the server's answer.
pub fn clear(network: Network, seen: Seen<Problem>, stretches: List<Stretch>) {
  others = await Server.reports.clear(seen, stretches)
  var still_closed = List<Text>()
  for i, stretch in stretches {
    if others[i] > 0 { still_closed.push(network.stretch_name(stretch)) }
  }

  text: Text = if stretches is [only] {
    "{network.stretch_name(only)} {outcome_text(others[0])}."
  } else if still_closed.is_empty() {
    "{stretches.size} stretches reopen."
  } else {
    verb = if still_closed.size == 1 { "stays" } else { "stay" }
    "Cleared {stretches.size} stretches. {locale.list(still_closed)} {verb} closed under other reports."
  }

  toasts.show(text, kind: if still_closed.is_empty() { :success } else { :warning })
}
