// Gives out the address of a made sky, and opens one that the page is given.
import browser
import icons { Icon }
import router
import widgets/toasts
import ./made/design { Design }
import ./made/link { read_link, write_link }
import ./menu
import ./play
import ./words { unplayable }

// This also hears a link that's pasted into a tab where the page is already open.
task follow_link {
  restart on router.fragment()

  link = router.fragment()
  if link.is_empty() { return }
  if read_link(link) is some(design) and play.open_made(design, :link) {
    menu.close()
  } else {
    toasts.show("That link isn't a sky that can be played.", kind: :error, duration: 15s)
  }

  // Left in the address, it would take the kept game's place at every reload.
  router.replace("/")
}

data Shared { design: Design, address: Text?, status: Text }

// A button, and once that's pressed the address too, in case copying fails.
pub view CopyLink(design: Design, ...button) {
  var shared: Shared? = none

  action copy_link() {
    restart if running

    link = write_link(design) else {
      @shared = Shared { design, address: none, status: unplayable }
      return
    }

    address = "{window.origin}/#{link}"
    @shared = Shared { design, address, status: "" }
    is_copied = await Clipboard.write(address)
    status = if is_copied { "The link is copied." } else { "Copy the link from here." }
    if edit @shared is some(shown) { shown.status = status }
  }

  <button ... on.click={copy_link()}><Icon name={icons.link}/>"Copy link"</button>
  if @shared is some(shared) and shared.design == design {
    <div
      class="shared"
      on.mount={
        await next_draw()
        element.scroll_into_view(block: :nearest)
      }
    >
      <p role="status">{shared.status}</p>
      if shared.address is some(address) {
        <textarea
          aria-label="Link"
          readonly
          value={address}
          on.mount={element.on_focus(_ => element.select())}
        ></textarea>
      }
    </div>
  }
}
