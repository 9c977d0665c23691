// Sending a slope as a link, and opening one.
import browser
import icons { Icon }
import router
import widgets/dialog
import widgets/toasts
import ./game
import ./rules/link { code_for, read_code }
import ./rules/own { OwnSlope }
import ./saving { wait_for_progress }
import ./words { no_room }

task open_link {
  restart on router.fragment()

  code = router.fragment()
  if code.is_empty() { return }

  await wait_for_progress()
  match read_code(code) {
    none => warn("That link isn't a slope that can be played.")
    some(own) => if game.receive(own) == :no_room { warn("{no_room} Then open the link again.") }
  }

  // If it stayed in the address, a reload would open it again.
  router.replace(router.with_current_query("/"))
}

fn warn(message: Str) { toasts.show(message, kind: :warning, duration: 0s) }

pub view ShareButton(own: OwnSlope) {
  var shared: Text? = none
  var notice = ""

  action share() {
    restart if running

    code =
      code_for(own) else return toasts.show("Solve this slope first, and then you can share it.")
    link = "{window.origin}/#{code}"
    (@shared, @notice) = (link, "")
    @notice = if await Clipboard.write(link) {
      "The link is copied."
    } else {
      "This browser wouldn't copy the link, so copy it from here."
    }
  }

  <button class="ghost small share" on.click={share()}><Icon name={icons.share_2}/>"Share"</button>
  if @shared is some(link) {
    <dialog.Dialog aria-labelledby="sharing" on.close={@shared = none}>
      <div class="stack">
        <h2 id="sharing">"Share “{own.name}”"</h2>
        <p>"Whoever opens this gets the slope and its par, but won't see your carvings."</p>
        <textarea aria-label="Link" readonly value={link}></textarea>
        <footer>
          <p role="status">{@notice}</p>
          <button class="primary" autofocus on.click={@shared = none}>"Done"</button>
        </footer>
      </div>
    </dialog.Dialog>
  }
}
