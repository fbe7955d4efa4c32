// The dialog that takes a day's prices all at once, and says why if it refuses them.
import widgets/dialog
import ./day { price_limit_in_euros }
import ./pool
import ./price_list { Refusal, read_prices }

pub view PasteDialog(on.close) {
  var text = ""
  var problem: Text? = none

  fn use_prices() {
    prices = read_prices(@text) catch refusal {
      @problem = "{reason_for(refusal)} A plain column of 24 prices will do."
      return
    }

    pool.change(saved => saved.hourly_prices = prices)
    on.close()
  }

  <dialog.Dialog aria-label="Paste prices" on.close={on.close()}>
    <form on.submit={use_prices()}>
      <label>
        "24 prices, from midnight on"
        <textarea class="pasted" autofocus value={edit @text} on.input={@problem = none}></textarea>
        <small>
          "Give 24 prices alone, in a row, a column or several rows. Or give 24 lines that are "
          "written alike, each with its hour and then one price, such as “07:00 0,149”. A date may "
          "come first, but no other figures."
        </small>
      </label>
      if @problem is some(message) { <p class="alert danger refusal" role="alert">{message}</p> }
      <footer>
        <button type="button" on.click={on.close()}>"Cancel"</button>
        <button class="primary">"Use these prices"</button>
      </footer>
    </form>
  </dialog.Dialog>
}

fn reason_for(refusal: Refusal) -> Text {
  match refusal {
    :wrong_count(count) => "That has {count.with_noun("price", "prices")}, and a day needs 24."
    :unreadable(line) =>
      "“{line}” doesn't fit. Give prices alone, or an hour and one price on every line."
    :unlike_the_rest(line) => "“{line}” isn't written like the other lines."
    :out_of_order(line) => "“{line}” is out of order. Give each hour in turn, from midnight on."
    :out_of_range(line, price) =>
      "“{line}” has {price}, and a price is from 0 to {price_limit_in_euros} euros for a kWh."
  }
}
