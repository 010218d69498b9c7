// A tab hears of no changes while it's hidden or signed out. So when someone comes back to it, a
// note that it has may since have been closed to them, withheld or deleted. Its notes are *stale*
// from when they leave until the server has answered again. They're then invisible, and not
// removed, which keeps any edit and their place on the page.
import calls
import tab
import ./focus

var is_away = false

// A query for notes takes this, so that only an answer to a request made since their latest return
// counts as one.
pub var returns = 0

task watch {
  restart on tab.visible, Server.session_ended

  was_away = @is_away
  @is_away = not tab.visible or Server.session_ended
  if was_away and not @is_away { @returns += 1 }
  if @is_away and not was_away { focus.remember() }
}

// Such a query's last answer. Whatever draws a note from it needs the class "stale" while it is.
pub helper last_answer<T: Owned + Copy + Equal>(answer: T?) {
  live kept = calls.keep_previous(answer)
  pub live value: T? = @kept.value
  pub live is_stale = @value is not none and (@is_away or answer is none)

  task resume {
    run while not @is_stale

    await next_draw()
    focus.give_back()
  }
}

pub view WhyHidden() {
  <p class="why-hidden card" role="status">
    if not tab.online { "You're offline. " }
    "The notes are hidden until the server confirms that you may still see them."
  </p>
}
