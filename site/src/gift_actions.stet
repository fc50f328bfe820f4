// The treasurer's buttons on a gift's screen.
import calls
import router
import widgets/dialog
import ../../src/gift_records { ShownGift }
import ../../src/gifts { GiftPage }

pub view GiftButtons(page: GiftPage) {
  live decision = calls.deciding_on(ShownGift { id: page.id, gift: page.gift })

  fn remove() {
    detail =
      "Only remove a gift that was recorded by mistake. The minute book will say that you did."
    if await dialog.confirm(
      "Remove {page.gift.title}?",
      detail,
      "Remove it",
      is_destructive: true,
    ) {
      await Server.gift_records.remove(@decision.seen)
      router.replace("/gifts")
    }
  }

  <a class="button" href="/gifts/{page.id}/correct">"Correct"</a>
  if page.balance.spent == 0 { <button on.click={await remove()}>"Remove"</button> }
}
