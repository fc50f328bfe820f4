// One gift, and what became of it.
import locale
import ../../share/money { pounds }
import ../../src/gifts
import ./layout { Shell }
import ./minute_list { MinuteList }

view GiftScreen(id: Text) at "/gifts/{id}" in Shell {
  live page = await Server.gifts.one(id)
  live gift = @page.gift

  <title>{@gift.title}</title>
  <header>
    <hgroup>
      <h1>{@gift.title}</h1>
      <p>
        "{pounds(@gift.amount)} for {@gift.scope.describe()}, received on {locale.date(@gift.received_on, :long)}"
      </p>
    </hgroup>
  </header>
  if not @gift.note.is_blank() { <blockquote class="written">{@gift.note}</blockquote> }
  <section>
    <h2>"History"</h2>
    <MinuteList entries={@page.history}/>
  </section>
}
