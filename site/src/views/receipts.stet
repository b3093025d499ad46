// Single checkouts, itemized to show what counts as a change of fare.
import icons { Icon }
import ../dashboard
import ../rules/examples { Example }
import ../rules/search { Search }
import ../rules/words { exact_dollars, interval, signed_dollars }

pub view Receipts() {
  var turn: Size = 0

  <section class="chapter" id="receipts">
    <header>
      <hgroup>
        <h2>"What counts as a jump"</h2>
        <p>"A higher bill isn't always a higher fare. These come from the searches in focus."</p>
      </hgroup>
      <button on.click={@turn += 1}><Icon name={icons.shuffle}/>"Show other searches"</button>
    </header>
    <div class="receipts">
      for example in Example.all {
        <article class="receipt" data-example={example.name}>
          <h3>{example.title}</h3>
          if example.find(dashboard.focused, @turn) is some(search) {
            <Receipt search={search}/>
          } else {
            <p class="muted">"No search in focus is like this."</p>
          }
        </article>
      }
    </div>
  </section>
}

view Receipt(search: Search) {
  name = dashboard.routes[search.route]

  <p class="flight">{name.origin}<Icon name={icons.plane}/>{name.destination}</p>
  <small>
    "{search.days_out.with_noun("day", "days")} out, quote {interval(search.quote_age)} old"
  </small>
  <dl>
    <Item label="Displayed" amount={exact_dollars(search.quoted)}/>
    if search.checkout is some(paid) and search.fare_change() is some(change) {
      <Item
        label="Fare change"
        amount={signed_dollars(change)}
        class="judged {search.outcome().name}"
      />
      <Item label="Bags" amount={signed_dollars(paid.bags)} class="extra"/>
      <Item label="Seats" amount={signed_dollars(paid.seats)} class="extra"/>
      <Item label="Currency" amount={signed_dollars(paid.exchange)} class="extra"/>
      <Item label="Final price" amount={exact_dollars(paid.final_price)} class="total"/>
    } else {
      <Item label="Fare change" amount="?" class="judged unknown"/>
      <Item label="Final price" amount="?" class="total"/>
    }
  </dl>
  <footer class={search.outcome().name}>
    <b class="stamp">{verdict(search)}</b>
    <span>
      if search.is_booked() { "Booked" } else { "Left" }
    </span>
  </footer>
}

view Item(label: Str, amount: Str, ...div) {<div ...><dt>{label}</dt><dd>{amount}</dd></div>}

fn verdict(search: Search) -> Str {
  match search.outcome() {
    :rose => "Fare rose"
    :dropped => "Fare dropped"
    :held => "Fare held"
    :unknown => "Unknown"
  }
}
