// A link carries a whole plan after its #, which browsers don't send to any server.
import browser
import codec
import icons { Icon }
import json
import router
import widgets/toasts
import ../entries
import ../rules/plan { Plan }
import ../state
import ./replacing { replace_plan }

const prefix = "plan="

pub view ShareButton() {
  <button
    class="ghost icon"
    aria-label="Copy a link"
    data-tip="Copy a link to this plan"
    on.click={copy_link()}
  >
    <Icon name={icons.link}/>
  </button>
}

action copy_link() {
  skip if running

  encoded = codec.base64_url(json.encode(state.plan))
  if await Clipboard.write("{window.origin}{router.url.cut('#').0}#{prefix}{encoded}") {
    toasts.show("Copied a link to this plan.", kind: :success)
  } else {
    entries.refuse("This browser wouldn't copy the link.")
  }
}

task open_link {
  restart on router.fragment()

  fragment = router.fragment()
  encoded = fragment.strip_prefix(prefix) else return
  match decode(encoded) {
    some(shared) => await replace_plan(shared, "Open the shared plan?")
    none => entries.refuse("That link is damaged, so your own plan is still here.")
  }

  // Otherwise a reload would open the link again, over any changes since.
  if Href.on_this_site(router.url.cut('#').0) is some(address) { router.replace(address) }
}

fn decode(encoded: Str) -> Plan? {
  bytes = try codec.from_base64_exact(encoded, codec.base64_url_safe)
  json.try_decode<Plan>(try bytes.utf8())
}
