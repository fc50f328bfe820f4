// The screens where the treasurer records or corrects a gift.
import editing { Draft }
import router
import ../../share/gift { Gift }
import ../../src/gift_records
import ../../src/gifts
import ../../src/purposes
import ./dates
import ./fields { Field, FormButtons, MoneyField }
import ./layout { Shell }

view NewGift() at "/gifts/new" in Shell {
  live names = await Server.purposes.names()
  var today = dates.today()
  var draft = Draft<Gift>.blank().preset((edit new) => new.received_on.set(@today))

  <title>"Record a gift"</title>
  <h1>"Record a gift"</h1>
  <form
    class="card long"
    edits={edit @draft}
    key={1}
    on.submit={
      id = await Server.gift_records.record(form)
      router.replace("/gifts/{id}")
    }
  >
    <GiftFields gift={edit @draft} purposes={@names}/>
    <FormButtons submit="Record gift" on.cancel={router.push("/gifts")}/>
  </form>
}

view CorrectGift(id: Text) at "/gifts/{id}/correct" in Shell {
  live names = await Server.purposes.names()
  live page = await Server.gifts.one(id)
  var draft = Draft.of(@page.gift)

  <title>"Correct a gift"</title>
  <hgroup>
    <h1>"Correct a gift"</h1>
    <p>"Its purposes are the giver's to choose. Any change goes in the minute book."</p>
  </hgroup>
  <form
    class="card long"
    edits={edit @draft}
    key={id}
    on.submit={
      await Server.gift_records.correct(id, form)
      router.replace("/gifts/{id}")
    }
  >
    <GiftFields gift={edit @draft} purposes={@names}/>
    <FormButtons submit="Save" on.cancel={router.push("/gifts/{id}")}/>
  </form>
}

view GiftFields(edit gift: Draft<Gift>, purposes: List<Text>) {
  <Field
    label="Name of the gift"
    hint="Everyone sees this and the notes. Once it's recorded, you can note the giver's name in private."
    value={edit @gift.title}
    required
    autofocus
  />
  <div class="columns pair">
    <MoneyField label="Amount" value={edit @gift.amount}/>
    <Field label="Received on" type="date" value={edit @gift.received_on} required/>
  </div>
  <fieldset>
    <legend>"What may it be spent on?"</legend>
    <label><input type="radio" value="anything" checked={edit @gift.scope}/>"Any purpose"</label>
    <label>
      <input type="radio" value="only" checked={edit @gift.scope}/>"Only certain purposes"
    </label>
    if @gift.scope.only.is_on() {
      <div class="choices">
        for purpose in purposes {
          <label>
            <input type="checkbox" value={purpose} checked={edit @gift.scope.only}/>{purpose}
          </label>
        }
        <a href="/purposes">"Add a purpose"</a>
      </div>
    }
  </fieldset>
  <label>
    "Notes"
    <textarea
      value={edit @gift.note}
      placeholder="The giver's wishes, in their own words"
    ></textarea>
  </label>
}
