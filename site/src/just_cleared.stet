// The desk's list of the latest clearings, where a controller undoes one that was a slip.
import icons { Icon }
import locale
import widgets/toasts
import ../../share/network { Network }
import ../../src/clearings { Clearing }
import ./problem_parts { StretchNames, report_label }

pub view JustCleared(network: Network, recent: [Clearing], may_control: Bool) {
  if not recent.is_empty() {
    <section class="just-cleared">
      <h2>"Just cleared"</h2>
      <ul class="list">
        for it in recent {
          name = report_label(network, it.cause, it.stretches)
          <li>
            <div class="problem">
              <strong>{it.cause.label}</strong>
              <StretchNames network={network} stretches={it.stretches}/>
              <small>"Cleared by {it.clearer} at {locale.moment_time(it.cleared_at)}"</small>
            </div>
            if may_control {
              <button
                class="small"
                aria-label="Undo clearing {name}"
                on.click={
                  await Server.clearings.undo(it.id)
                  toasts.show("{name} is back on the board.")
                }
              >
                <Icon name={icons.undo_2}/>
                "Undo"
              </button>
            }
          </li>
        }
      </ul>
    </section>
  }
}
