// One gift, and what became of it.
import locale
import ../../share/money { pounds }
import ../../src/account
import ../../src/balances { Use }
import ../../src/gifts
import ./balance { BalanceFigures }
import ./gift_actions { GiftButtons }
import ./giver_note { GiverNote }
import ./layout { Shell }
import ./minute_list { MinuteList }
import ./stage_badge { StageBadge }

view GiftScreen(id: Text) at "/gifts/{id}" in Shell {
  live me = await Server.account.me()
  live page = await Server.gifts.one(id)
  live gift = @page.gift
  live came_back = @page.uses.filter(it => it.kind is :refunded(_)).sum(it => -it.amount)

  <title>{@gift.title}</title>
  <header>
    <hgroup>
      <h1>{@gift.title}</h1>
      <p>
        "{pounds(@gift.amount)} for {@gift.scope.describe()}, received on {locale.date(@gift.received_on, :long)}"
      </p>
    </hgroup>
    if @me.may.has(:keep_gifts) { <GiftButtons page={@page}/> }
  </header>
  if not @gift.note.is_blank() { <blockquote class="written">{@gift.note}</blockquote> }
  <BalanceFigures balance={@page.balance}/>
  <section>
    <h2>"What became of it"</h2>
    if @page.uses.is_empty() { <p class="empty">"None of it has been used yet."</p> }
    if @came_back > 0 {
      <p>"{pounds(@came_back)} has come back in refunds, and isn't counted as spent."</p>
    }
    <ul class="list uses">
      for i, use in @page.uses key i { <UseRow use={use}/> }
    </ul>
  </section>
  <div class="columns">
    <section>
      <h2>"History"</h2>
      <MinuteList entries={@page.history}/>
    </section>
    if @me.offices.has(:treasurer) { <GiverNote gift_id={id}/> }
  </div>
}

view UseRow(use: Use) {
  <li>
    <div>
      <a href="/purchases/{use.purchase_id}">{use.title}</a>
      <small>
        match use.kind {
          :paid(day) => "{use.purpose}, paid on {locale.date(day, :long)}"
          :refunded(day) => "{use.purpose}, refunded on {locale.date(day, :long)}"
          :set_aside => "{use.purpose}, and may yet move to another gift"
        }
      </small>
    </div>
    match use.kind {
      :paid(_) => <StageBadge stage={:paid}/>
      :refunded(_) => <span class="badge">"Came back"</span>
      :set_aside => <span class="badge warning">"Set aside"</span>
    }
    <strong class="number">{pounds(use.amount)}</strong>
  </li>
}
