// The first screen: where the money stands, and what's waiting to be done.
import ../../share/money { Pounds, pounds }
import ../../src/access { Viewer }
import ../../src/account
import ../../src/overview { Chore, OpenVote, UnpaidPurchase }
import ../../src/purposes { Summary }
import ./balance { BalanceFigures }
import ./layout { Shell }
import ./minute_list { MinuteList }

view OverviewScreen() at "/" in Shell {
  live me = await Server.account.me()
  live book = await Server.overview.get()
  live summaries = await Server.purposes.summaries()

  <header>
    <hgroup>
      <h1>"The chapel's gifts"</h1>
      <p>{greeting(@me, @book.votes.count(it => it.awaits_you))}</p>
    </hgroup>
    if @me.may.has(:keep_gifts) { <a class="button" href="/gifts/new">"Record a gift"</a> }
    if @me.may.has(:propose) {
      <a class="button primary" href="/purchases/new">"Propose a purchase"</a>
    }
  </header>
  if not @book.chores.is_empty() { <Chores left={@book.chores} me={@me}/> }
  <BalanceFigures balance={@book.balance}/>
  <div class="columns">
    <section class="agenda">
      <h2>"Before the trustees"</h2>
      if @book.votes.is_empty() { <p class="empty">"There's nothing to vote on."</p> }
      <ul class="list votes">
        for vote in @book.votes { <VoteRow vote={vote}/> }
      </ul>
      <h2>"Approved, and yet to be paid"</h2>
      if @book.bills.is_empty() { <p class="empty">"There's nothing to pay."</p> }
      <ul class="list bills">
        for purchase in @book.bills { <UnpaidRow purchase={purchase}/> }
      </ul>
    </section>
    <Available summaries={@summaries} free={@book.balance.free()}/>
  </div>
  <section>
    <header><h2>"Lately"</h2><a href="/minutes">"The whole minute book"</a></header>
    <MinuteList entries={@book.latest} has_links={true}/>
  </section>
}

fn greeting(me: Viewer, awaited: Int) -> Text {
  if awaited == 0 { return "Welcome, {me.name}." }
  "Welcome, {me.name}. {awaited.with_noun("proposal is", "proposals are")} waiting for your vote."
}

view Chores(left: List<Chore>, me: Viewer) {
  <div class="card stack chores">
    <h2>"To get started"</h2>
    <ol>
      for chore in left {
        <li>
          match chore {
            :appoint_treasurer => <Task
              to="/people"
              is_yours={me.is_admin}
              text="An admin appoints a treasurer"
            />
            :appoint_trustees => <Task
              to="/people"
              is_yours={me.is_admin}
              text="An admin appoints at least two trustees"
            />
            :add_purposes => <Task
              to="/purposes"
              is_yours={me.may.has(:keep_purposes)}
              text="The treasurer lists the purposes that people give for"
            />
            :record_gift => <Task
              to="/gifts/new"
              is_yours={me.may.has(:keep_gifts)}
              text="The treasurer records what's left of each gift"
            />
          }
        </li>
      }
    </ol>
  </div>
}

view Task(to: Href, is_yours: Bool, text: Str) {
  if is_yours { <a href={to}>{text}</a> } else { "{text}" }
}

view VoteRow(vote: OpenVote) {
  <li>
    <div>
      <a href="/purchases/{vote.id}">{vote.title}</a>
      <small>
        "{vote.proposal.purpose} · {vote.tally.in_favour} in favour, of {vote.tally.needed()} needed"
      </small>
      <span class="flags">
        if vote.awaits_you { <span class="badge primary">"Needs your vote"</span> }
        if vote.short_by > 0 {
          <span class="badge danger">"{pounds(vote.short_by)} short"</span>
        } else if vote.tally.verdict() is not :undecided {
          <span class="badge warning">"Ready to confirm"</span>
        } else {
          <span class="badge success">"Affordable"</span>
        }
      </span>
    </div>
    <strong class="number">{pounds(vote.proposal.cost)}</strong>
  </li>
}

view UnpaidRow(purchase: UnpaidPurchase) {
  <li>
    <div>
      <a href="/purchases/{purchase.id}">{purchase.title}</a><small>{purchase.purpose}</small>
    </div>
    <strong class="number">{pounds(purchase.cost)}</strong>
  </li>
}

view Available(summaries: List<Summary>, free: Pounds) {
  <section>
    <h2>"What could we spend?"</h2>
    if summaries.is_empty() { <p class="empty">"There are no purposes yet."</p> }
    <ul class="available">
      for summary in summaries {
        <li>
          <span>{summary.name}</span>
          <span class="number">{pounds(summary.available)}</span>
          <span class="track" aria-hidden="true">
            <span class="free" style.width="{percent(summary.available, free)}%"></span>
          </span>
        </li>
      }
    </ul>
    if not summaries.is_empty() {
      <small class="muted">
        "Each is the most for that purpose alone, since one gift may allow several."
      </small>
    }
  </section>
}

fn percent(part: Pounds, whole: Pounds) -> Int {
  if whole > 0 { min(100, part.units * 100 / whole.units) } else { 0 }
}
