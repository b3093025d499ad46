// What happened to the searches that are in focus.
import ../rules/tally { Tally }
import ../rules/words { dollars, percent }
import ./figure { Figure }

pub view Summary(total: Tally) {
  <section class="summary" aria-label="What happened at checkout">
    <div class="outcomes">
      <Figure kind="rose" label="Fare rose" figure={percent(total.rise_share())}>
        {moves(total.rises, total.cents_up, "up")}
      </Figure>
      <Figure kind="dropped" label="Fare dropped" figure={percent(total.share(total.drops))}>
        {moves(total.drops, total.cents_down, "down")}
      </Figure>
      <Figure kind="held" label="Fare held" figure={percent(total.share(total.held))}>
        "{total.held.with_commas()} of {total.checkouts().with_noun("checkout", "checkouts")}"
      </Figure>
      <Figure kind="unknown" label="Unknown" figure={total.unknown.with_commas()}>
        "of {total.searches().with_noun("search", "searches")} never reached checkout"
      </Figure>
    </div>
    <div class="split-bar" aria-hidden="true">
      <span class="rose" style.flex-grow={total.rises}></span>
      <span class="dropped" style.flex-grow={total.drops}></span>
      <span class="held" style.flex-grow={total.held}></span>
      <span class="unknown" style.flex-grow={total.unknown}></span>
    </div>
  </section>
}

fn moves(count: Int, cents: Int, direction: Str) -> Text {
  if count == 0 { return "0 checkouts" }
  "{count.with_noun("checkout", "checkouts")}, {direction} {dollars(cents / count)} on average"
}
