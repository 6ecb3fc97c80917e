// Gets rid of a download of the search that may be hanging. Otherwise the browser would go on
// waiting for it, and never ask again.
import browser

// Long enough for the browser to act on a request, without waiting for the network.
const moment = 100ms

// Whether the last search was canceled or couldn't be loaded, and so may still be downloading. It's
// left alone until the next one, since it may only be slow.
var may_have_stalled = false

// A search that has run to its end leaves nothing downloading.
pub fn rule_out() { @may_have_stalled = false }

// Makes way for a download, which is suspected in its turn until that's ruled out.
pub fn clear() {
  if not replace(edit @may_have_stalled, true) { return }

  // This ends the page's own request, for the Wasm.
  window.stop()
  await sleep(moment)

  // Nothing ends a worker's request for its script until the reply begins, and Chromium queues
  // later ones behind it, even after a reload. Just asking for a fresh copy breaks that queue.
  script = await worker_script() else return
  brief = AbortSignal.timeout(moment.ms())
  _ = await window.fetch("./assets/{script}", cache: :reload, signal: brief) catch _ { return }
}

// Its name changes with its contents, and the build lists those names in this file.
fn worker_script() -> Text? {
  paths = (await (await window.fetch("./named.txt", cache: :no_store)).text()) catch _ {
    return none
  }

  path = try paths.lines().first_where(it => it.starts_with("assets/worker"))
  path.strip_prefix("assets/")
}
