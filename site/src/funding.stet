// Where a purchase's money comes from, or why there isn't enough.
import icons { Icon }
import ../../share/money { Pounds, pounds }
import ../../share/wording { listing }
import ../../src/forecast { Cover, Forecast, Line, Shortage }

pub view ForecastPanel(forecast: Forecast) {
  match forecast {
    :covered(cover) => <Covered cover={cover}/>
    :short(shortage) => <Short shortage={shortage}/>
  }
}

view Covered(cover: Cover) {
  <p class="verdict success">
    <Icon name={icons.circle_check}/>
    if cover.moves.is_empty() {
      "The gifts can pay for this."
    } else {
      "The gifts can pay for this, with some rearranging."
    }
  </p>
  <Sources lines={cover.sources}/>
  if not cover.moves.is_empty() {
    <h3>"To make room"</h3>
    <ul class="moves">
      for move in cover.moves {
        <li>
          <a href="/purchases/{move.purchase_id}">{move.title}</a>
          " would take {amounts(move.to)}, in place of {amounts(move.from)}."
        </li>
      }
    </ul>
  }
  <Squeezed cause="Approving this" proposals={cover.squeezed}/>
}

pub view Squeezed(cause: Str, proposals: List<Line>) {
  if not proposals.is_empty() {
    <div class="alert warning squeezed">
      <div>
        <strong>"{cause} takes money that another proposal needs."</strong>
        <ul class="plain-list">
          for line in proposals {
            <li>
              <a href="/purchases/{line.id}">{line.title}</a>
              " would be {pounds(line.amount)} short."
            </li>
          }
        </ul>
      </div>
    </div>
  }
}

pub view CrowdedOut(purchases: List<Line>) {
  if not purchases.is_empty() {
    <div class="alert warning crowded-out">
      <div>
        <strong>
          "After this, another purchase couldn't be paid in full by a cheque of this date."
        </strong>
        <ul class="plain-list">
          for line in purchases {
            <li>
              <a href="/purchases/{line.id}">{line.title}</a>
              " has {pounds(line.amount)} left to pay."
            </li>
          }
        </ul>
        "If one is already written, enter that cheque first, or choose another gift."
      </div>
    </div>
  }
}

fn amounts(lines: [Line]) -> Text {
  listing(lines.map(it => "{pounds(it.amount)} from {it.title}"), "and")
}

view Short(shortage: Shortage) {
  live room = total(shortage.gifts) - total(shortage.rivals)

  // Years of weekly collections would bury the answer.
  live listed = if shortage.gifts.size > 8 { 6 } else { shortage.gifts.size }

  <p class="verdict danger">
    <Icon name={icons.circle_alert}/>
    "This is {pounds(shortage.short_by)} short, however the gifts are arranged."
  </p>
  if shortage.gifts.is_empty() {
    <p>"No gift that allows {listing(shortage.purposes, "or")} has any money left."</p>
  } else {
    <h3>"Left in the gifts that allow {listing(shortage.purposes, "or")}"</h3>
    <ul class="lines">
      for line in shortage.gifts[..@listed] {
        <li>
          <a href="/gifts/{line.id}">{line.title}</a>
          <span class="number">{pounds(line.amount)}</span>
        </li>
      }
      if @listed < shortage.gifts.size {
        <li>
          "{shortage.gifts.size - @listed} more gifts"
          <span class="number">{pounds(total(shortage.gifts[@listed..]))}</span>
        </li>
      }
    </ul>
    if not shortage.rivals.is_empty() {
      <h3>"Already approved, and no other gift can pay"</h3>
      <ul class="lines">
        for line in shortage.rivals {
          <li>
            <a href="/purchases/{line.id}">{line.title}</a>
            <span class="number">"−{pounds(line.amount)}"</span>
          </li>
        }
      </ul>
    }
    <p class="sum">
      <span>"The most that this could cost"</span><span class="number">{pounds(@room)}</span>
    </p>
  }
}

// A bar with a stripe for each gift, and its key.
pub view Sources(lines: List<Line>) {
  <div class="bar" aria-hidden="true">
    for i, line in lines {
      <span class="stripe-{i % 5}" style.flex-grow="{line.amount.units}"></span>
    }
  </div>
  <ul class="lines">
    for i, line in lines {
      <li>
        <span class="swatch stripe-{i % 5}"></span>
        <a href="/gifts/{line.id}">{line.title}</a>
        <span class="number">{pounds(line.amount)}</span>
      </li>
    }
  </ul>
}

fn total(lines: [Line]) -> Pounds { lines.sum(it => it.amount) }
