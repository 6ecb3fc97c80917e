// What can be done with a tune of one's own, besides playing it.
import browser
import icons { Icon }

type Copying = copied | refused

pub view Sharing(id: Str, on.edit) {
  var copying: Copying? = none
  var link = ""

  action copy_link() {
    restart if running

    @copying = none
    @link = "{window.origin}{window.location.pathname}?tune={id}"
    @copying = if await Clipboard.write(@link) { :copied } else { :refused }
  }

  <div class="sharing">
    <button class="ghost" on.click={copy_link()}><Icon name={icons.link}/>"Copy link"</button>
    <button class="ghost" on.click={on.edit()}><Icon name={icons.pencil}/>"Edit a copy"</button>
    <p role="status">
      match @copying {
        some(:copied) => "Copied."
        some(:refused) => "This browser wouldn't copy the link, so here it is."
        none => ""
      }
    </p>
    if @copying is some(:refused) {
      <input
        id="link"
        readonly
        autofocus
        aria-label="Link"
        value={@link}
        on.focus={document.element("input#link").select()}
      />
    }
  </div>
}
