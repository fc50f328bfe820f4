import server/members
import server/saved_state
import server/scenarios { run_command, start }
import ../share/scope { Purpose }
import ./gifts
import ./main { play }
import ./people { joined }
import ./purchases
import ./scenes { day, gift_of, pay, sources_of }
import ./state { Person, SavedGift }
import ./statement

// A book from when a purchase took one payment.
type EarlierState {
  people: store.Table<Text, Person> = store.Table(),
  purposes: store.Table<Text, Purpose> = store.Table(),
  gifts: store.Table<Text, SavedGift> = store.Table(),
  purchases: store.Table<Text, PurchaseV1> = store.Table(),
}

EarlierState is store.Tables

EarlierState is saved_state.Stored {
  keeps_members = true
  keeps_jobs = true

  fn rules(_before: EarlierState, _after: EarlierState, edit _tx: saved_state.Tx) {}
}

pub fn save_a_one_payment_book() {
  earlier = saved_state.Database<EarlierState>.new()
  with saved_state.Store = earlier.open(state.store_options) {
    members.add_admin_from_env_with(
      "EMAIL",
      "PASSWORD",
      earlier,
      (draft, admin) => fill(edit draft.state, admin.id),
    )
  }
}

fn fill(edit db: EarlierState, admin_id: Str) {
  db.people.put(admin_id, Person { name: "Olive" })
  db.purposes.put("roof", "Roof")
  db.gifts.put("appeal", SavedGift { details: gift_of("Roof appeal", 100, ["Roof"]) })
  db.gifts.put("legacy", SavedGift { details: gift_of("Legacy", 200, []) })
  open = PurchaseV1 {
    proposal: Proposal { title: "Lead", purpose: "Roof", cost: 150 },
    proposer_id: "ann",
    proposed_at: Moment.epoch(),
  }

  decision = Decision { at: Moment.epoch(), voters: [] }
  db.purchases.put("1 paid", PurchaseV1 {
    ..open,
    stage: :paid,
    decision,
    payment: Payment { amount: 130, paid_on: day("2027-02-10"), reference: "100231" },
    sources: [Source { gift_id: "appeal", amount: 100 }, Source { gift_id: "legacy", amount: 30 }],
  })

  sources = [Source { gift_id: "legacy", amount: 150 }]
  db.purchases.put("2 approved", PurchaseV1 { ..open, stage: :approved, decision, sources })
  db.purchases.put("3 open", open)
}

test "a book from when a purchase took one payment starts with every figure as it was"
    with scenarios {
  play(() => {
    settings = "DATA=old EMAIL=old@example.com PASSWORD=a-password"
    expect run_command(settings, program: "one payment").exit_code == 0
    start(["DATA=old"])
    tess = joined("Tess", [:treasurer])
    expect tess.send(Server.gifts.list()).map(it => "{it.spent} {it.set_aside} {it.free}")
      == ["30.00 150.00 20.00", "100.00 0.00 0.00"]
    expect tess.send(Server.purchases.list()).map(it => "{it.stage.name} {it.amount} {it.short_by}")
      == ["open 150.00 130.00", "approved 150.00 0.00", "paid 130.00 0.00"]
    report = tess.send(Server.statement.for_year(2026))
    expect report.gifts.map(it => it.carried_forward) == [0, 170]
    expect report.bills.map(it => "{it.paid_on} {it.reference} {it.sources}")
      == ["2027-02-10 100231 £100.00 from Roof appeal and £30.00 from Legacy"]

    pay(tess, "2 approved", 140)
    expect sources_of(tess, "2 approved") == "£140.00 from Legacy"
  })
}
