// Who is named as benefiting from a purchase. A name on one of its increases counts too, however
// that increase ended.
import ../share/proposal { Stage }
import ./purchase { Purchase }
import ./state { State }

// Each is there once.
pub fn named_on(purchase: Purchase, increases: [Purchase]) -> List<Text> {
  claim every id: Text {
    result.has(id)
      == (purchase.beneficiaries.has(id) or any it in increases { it.beneficiaries.has(id) })
  }

  Set.of(purchase.beneficiaries + increases.flat_map(it => it.beneficiaries)).keys()
}

// By account id, the titles of the purchases that name them and may yet be voted on, since they're
// open or could still be increased. They're in the order that they were proposed.
pub fn still_counting(db: State) -> Map<Text, List<Text>> {
  stages = Stage.all.filter(it => it is :open or it.is_payable())
  purchases = stages.flat_map(stage => db.purchases_at(stage).map((id, it) => (id, it)))
  var titles = Map<Text, List<Text>>()
  for (id, purchase) in purchases.sorted_by(it => it.0) {
    if purchase.increase_of is not none { continue }
    for person_id in named_on(purchase, db.increases_of(id).values()) {
      titles.get_or_insert(person_id, []).push(purchase.title())
    }
  }

  titles
}
