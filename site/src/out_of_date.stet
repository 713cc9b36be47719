// The warning at the top of a page that has fallen behind the server. Stet's own notices can be
// dismissed, which would leave an old screen saying that all is well. This has no such button.
import notices
import notices { Notices }
import ../../src/service

type Warning =
  | outage(text: Text)  // The server can't be reached.
  | needs_reload        // Another release has refused one of the page's calls.

pub view OutOfDate() {
  live noticed: Warning? = if notices.all.any(it => it.is_page_out_of_date) {
    :needs_reload
  } else {
    notices.all.first_where(it => it.kind is :out_of_date).map(it => Warning.outage(it.text))
  }

  var warning: Warning? = none

  task keep_warning {
    restart on @noticed

    // Stet doesn't repeat a notice that was dismissed, and a new release may refuse some queries
    // and answer the rest. So only a reload shows that the page has caught up.
    if @warning is some(:needs_reload) { return }
    if @noticed is not none {
      @warning = @noticed
      return
    }

    // Over a dialog Stet draws the notice itself, so it can still be dismissed there. Its going
    // then doesn't mean that the server is back, so this asks.
    while @warning is some(:outage(_)) {
      _ = await Server.service.current() catch error {
        if error.fault is some(:page_out_of_date) {
          @warning = :needs_reload
          return
        }

        await sleep(2s)
        continue
      }

      Server.refresh()
      @warning = none
    }
  }

  if @warning is some(:needs_reload) {
    <div class="out-of-date">
      <p>
        <span role="alert">"This page is out of date. Please reload it."</span>
        <button class="small" on.click={Nav.reload()}>"Reload"</button>
      </p>
    </div>
  } else {
    if @noticed is none and @warning is some(:outage(text)) {
      <div class="out-of-date"><p role="alert">{text}</p></div>
    }
    <OutageNotice/>
  }
}

// Stet's notice, for as long as it has one.
view OutageNotice() {
  <Notices status class="out-of-date">
    view show(notice) {
      if notice.kind is :out_of_date {
        <p>{notice.text}</p>
        for it in notice.choices if it.choice != :dismiss key it.label {
          <notices.Button notice={notice} choice={it.choice}>{it.label}</notices.Button>
        }
      }
    }
  </Notices>
}
