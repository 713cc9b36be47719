// The one dialog that's open on the control desk. The desk keeps it, and not a report's row, since
// a report moves to another card when it begins or loses a stretch.
import calls { Seen }
import ../../share/network { Network }
import ../../share/problems { Problem }
import ./ending { ClearQuestion, EndDialog, Ending, clear }
import ./report_forms { ReportDialog, UpdateDialog }
import ./stretch_picker { Choice }

pub type Job =
  | report(start: Choice)
  | update(id: Text)
  | end(id: Text, ending: Ending)
  // The `Seen` is from the report's row, which also notices a change from before the question.
  | clear_only_stretch(Seen<Problem>)

// A report's dialog goes when the report does.
pub view DeskDialog(network: Network, edit job: Job?) {
  // The question closes at once, and the report's button is busy until the answer comes.
  action clear_at_once(seen: Seen<Problem>) {
    overlap if running

    @job = none
    await clear(network, seen, seen.value.stretches)
  }

  // A slow save may be answered once another dialog is open, so each form closes only its own kind.
  match @job {
    none => {}
    some(:report(start)) => <ReportDialog
      network={network}
      start={start}
      on.close={if @job is some(:report(_)) { @job = none }}
    />
    some(:update(id)) => {
      problem = find(network, id) else return
      <UpdateDialog
        key={id}
        network={network}
        problem={problem}
        on.close={if @job is some(:update(_)) { @job = none }}
      />
    }
    some(:end(id, ending)) => {
      problem = find(network, id) else return
      <EndDialog
        key={id}
        network={network}
        problem={problem}
        ending={ending}
        on.close={if @job is some(:end(..)) { @job = none }}
      />
    }
    some(:clear_only_stretch(seen)) => {
      problem = find(network, seen.value.id) else return
      <ClearQuestion
        network={network}
        problem={problem}
        on.accept={clear_at_once(seen)}
        on.close={@job = none}
      />
    }
  }
}

fn find(network: Network, id: Str) -> Problem? {
  (network.problems + network.coming).first_where(it => it.id == id)
}
