// How the vote on a purchase stands, and the buttons for casting one.
import calls
import icons { Icon }
import ../../share/money { pounds }
import ../../share/proposal { Choice }
import ../../share/tally { Tally }
import ../../src/ballot { Seat }
import ../../src/purchases { IncreaseLine, PurchasePage }
import ../../src/votes { Motion }
import ./interests { InterestButtons }
import ./stage_badge { StageBadge }

pub view VoteCard(page: PurchasePage) {
  live decision = calls.deciding_on(Motion { id: page.id, proposal: page.proposal })
  live tally = page.ballot.tally
  live is_open = page.stage is :open
  live is_short = page.forecast is some(:short(_))
  live is_ready = @tally.verdict() is :lost or (@tally.verdict() is :carried and not @is_short)

  <div class="card stack vote">
    <h2>
      if page.increases.is_empty() {
        "The vote"
      } else {
        "The vote on {pounds(page.proposal.cost)}"
      }
    </h2>
    <p class="standing">
      <strong>"{@tally.in_favour} in favour, {@tally.against} against."</strong>
      if @is_open { " {outlook(@tally, @is_short)}" }
    </p>
    <ul class="seats">
      for seat in page.ballot.seats { <SeatRow seat={seat} is_open={@is_open}/> }
    </ul>
    if page.may.has(:vote) {
      if @is_ready {
        <button class="primary" on.click={await Server.votes.confirm(@decision.seen)}>
          "Confirm the result"
        </button>
      }
      <div class="ballot">
        for choice in Choice.all {
          <button
            class={choice.name}
            aria-pressed={page.ballot.own_choice == choice}
            on.click={await Server.votes.cast(@decision.seen, choice)}
          >
            <Icon name={if choice is :in_favour { icons.thumbs_up } else { icons.thumbs_down }}/>
            "Vote {choice.label}"
          </button>
        }
      </div>
    } else if @is_open and page.why_no_vote is some(reason) {
      <small class="muted">{reason}</small>
    }
    <InterestButtons page={page}/>
  </div>
}

// On its purchase's page. Votes are cast on its own, beside its forecast.
pub view IncreaseCard(increase: IncreaseLine) {
  live tally = increase.ballot.tally
  live is_open = increase.stage is :open

  <div class="card stack increase">
    <h2>"The vote on {pounds(increase.proposal.cost)} more"</h2>
    <p class="standing">
      <StageBadge stage={increase.stage}/>
      <strong>" {@tally.in_favour} in favour, {@tally.against} against."</strong>
    </p>
    <ul class="seats">
      for seat in increase.ballot.seats { <SeatRow seat={seat} is_open={@is_open}/> }
    </ul>
    <a href="/purchases/{increase.id}">
      if @is_open { "Go to the vote" } else { "See the increase" }
    </a>
  </div>
}

fn outlook(tally: Tally, is_short: Bool) -> Text {
  match tally.verdict() {
    :carried if is_short => "It has the votes, and is waiting for the money."
    :carried => "It has the votes and the money, and a trustee can now confirm it."
    :lost => "It can no longer pass, and a trustee can now confirm that."
    :undecided if tally.voters < tally.needed() =>
      "It can't pass until at least two trustees may vote on it."
    :undecided => "It needs {tally.needed()} of the {tally.voters} who may vote."
  }
}

view SeatRow(seat: Seat, is_open: Bool) {
  <li>
    <span class="name">{seat.name}</span>
    match seat.position {
      :voted(:in_favour) => <span class="badge success">"In favour"</span>
      :voted(:against) => <span class="badge danger">"Against"</span>
      :benefits => <span class="badge warning">"Benefits, so can't vote"</span>
      :silent => <span class="badge">
        if is_open { "Yet to vote" } else { "Didn't vote" }
      </span>
    }
  </li>
}
