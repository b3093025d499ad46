// A dashboard that finds where an airline's displayed fares go stale before checkout.
import icons { Icon }
import ./dashboard
import ./views/summary { Summary }

view Page() {
  <div class="page">
    <Masthead/>
    <main>
      <Summary total={dashboard.total}/>
    </main>
  </div>
}

view Masthead() {
  <header class="masthead">
    <hgroup>
      <h1><Icon name={icons.plane_takeoff}/>"Fares that change at checkout"</h1>
      <p>"Four invented weeks of searches for Kittiwake Air's flights from Boston"</p>
    </hgroup>
    <button on.click={dashboard.invent_again()}>
      <Icon name={icons.dices}/>"Invent new searches"
    </button>
  </header>
}
