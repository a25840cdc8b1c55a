// The address always holds the batch, so that it outlasts a reload and can be sent to a friend.
import browser
import router
import widgets/toasts
import ../music/link
import ./fingers
import ./history
import ./kitchen

live written = link.write(history.finished)

// One task does both directions, so that the first batch can't overwrite a link before it's read.
task keep_address_in_step {
  open(router.fragment())
  loop {
    (fragment, text) = (router.fragment(), @written)
    await until router.fragment() != fragment or @written != text
    if router.fragment() != fragment { open(router.fragment()) }
    if router.fragment() != @written { router.replace("#{@written}") }
  }
}

fn open(fragment: Str) {
  if fragment.is_empty() or fragment == @written { return }
  match link.parse(fragment) {
    some(made) => kitchen.open(made)
    none =>
      toasts.show("That link's dough couldn't be read. It may have been cut short.", kind: :warning)
  }
}

// The link is written afresh, since a browser lets the address lag after many quick changes. It has
// any drag that's under way too, as the table does.
pub action copy_link() {
  restart if running

  router.replace("#{@written}")
  (page, _) = window.location.href.cut('#')
  if await Clipboard.write("{page}#{link.write(fingers.on_the_table)}") {
    toasts.show("Copied a link to this dough.")
  } else {
    toasts.show("This browser wouldn't copy it. The link is in the address bar.", kind: :warning)
  }
}
