// A bill and its refunds, on their purchase's page.
import ../../src/purchases { BillLine, PurchasePage }
import ./entries { describe_bill, describe_refund }
import ./funding { Sources }
import ./refund_dialog { RefundDialog }

pub view BillEntry(page: PurchasePage, number: Size, bill: BillLine) {
  var is_refunding = false

  <div class="stack bill">
    <p>"{describe_bill(bill)}. Its sources are fixed."</p>
    <Sources lines={bill.sources}/>
    for at, refund in bill.refunds key at {
      <div class="stack refund">
        <p>"{describe_refund(refund)}: " <q class="written">{refund.repayment.reason}</q></p>
        <Sources lines={refund.shares}/>
      </div>
    }
    if page.may.has(:refund) and bill.unrefunded > 0 {
      <div>
        <button
          class="link"
          aria-label="Record a refund of bill {number + 1}"
          on.click={@is_refunding = true}
        >
          "Record a refund"
        </button>
      </div>
    }
  </div>
  if @is_refunding {
    <RefundDialog page={page} number={number} bill={bill} on.close={@is_refunding = false}/>
  }
}
