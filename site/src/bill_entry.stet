// A bill on its purchase's page.
import ../../src/purchases { BillLine }
import ./entries { describe_bill }
import ./funding { Sources }

pub view BillEntry(bill: BillLine) {
  <div class="stack bill">
    <p>"{describe_bill(bill)}. Its sources are fixed."</p>
    <Sources lines={bill.sources}/>
  </div>
}
