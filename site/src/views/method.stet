// What someone needs to know before trusting the figures.

pub view Method() {
  <section class="chapter">
    <h2>"How the figures are made"</h2>
    <div class="method">
      <p>
        <b>"Only checkouts are evidence. "</b>
        "A quote that never reached checkout may have been right or wrong, so it's left out of "
        "every share. Rises and drops are counted apart, and the plan's estimates look only at rises."
      </p>
      <p>
        <b>"Each fare borrows from its neighbors. "</b>
        "One route on one day has few checkouts, so the map and the plan pool it with up to four "
        "days on each side. The plan's total can differ from the count at the top for that reason."
      </p>
      <p>
        <b>"Avoided surprises are estimates. "</b>
        "They assume that rises come at a steady pace and that shoppers arrive evenly. A refresh "
        "doesn't make a fare cheaper. It shows the higher price before the click."
      </p>
    </div>
  </section>
}
