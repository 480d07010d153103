// A design's link, in a field from which it can be copied by hand if the button is refused.
import browser
import icons { Icon }
import router
import ./design { Design }
import ./link

data Copying { link: Text, has_worked: Bool }

pub view Share(design: Design) {
  var origin: Text = window.origin
  var copying: Copying? = none
  live whole_link = "{@origin}{router.url.cut('#').0.cut('?').0}?{link.write(design)}"

  action copy_link() {
    restart if running

    text = copy @whole_link
    has_worked = await Clipboard.write(text)
    @copying = Copying { link: text, has_worked }
    if not has_worked { return }
    await sleep(3s)
    @copying = none
  }

  <div class="share">
    <input readonly aria-label="Link" value={@whole_link}/>
    <button on.click={copy_link()}><Icon name={icons.link}/>"Copy link"</button>
    <small role="status">
      if @copying is some(last) and last.link == @whole_link {
        if last.has_worked { "Copied." } else { "Copy it from the field." }
      }
    </small>
  </div>
}
