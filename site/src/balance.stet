// How much of some money is spent, set aside and free.
import ../../share/gift { Balance }
import ../../share/money { Pounds, pounds }

pub view BalanceFigures(balance: Balance) {
  <dl class="stats">
    <div><dt>"Given"</dt><dd>{pounds(balance.given)}</dd></div>
    <div><dt><span class="swatch spent"></span>" Spent"</dt><dd>{pounds(balance.spent)}</dd></div>
    <div>
      <dt><span class="swatch set-aside"></span>" Set aside"</dt>
      <dd>{pounds(balance.set_aside)}</dd>
    </div>
    <div><dt><span class="swatch free"></span>" Free"</dt><dd>{pounds(balance.free())}</dd></div>
  </dl>
  if balance.given > 0 { <BalanceBar balance={balance}/> }
}

pub view BalanceBar(balance: Balance) {
  <div class="bar" aria-hidden="true">
    <Stripe kind="spent" amount={balance.spent}/>
    <Stripe kind="set-aside" amount={balance.set_aside}/>
    <Stripe kind="free" amount={balance.free()}/>
  </div>
}

view Stripe(kind: Literal, amount: Pounds) {
  if amount > 0 {
    <span class={kind} style.flex-grow="{amount.units}"></span>
  }
}
