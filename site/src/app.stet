import ./picture/scene { Scene }
import ./session

view Page() {
  live plan = session.current.design

  <main class="dark page">
    <header class="masthead">
      <hgroup>
        <h1>"Rust Never Finishes"</h1>
        <p>"{@plan.name} · {@plan.form.label} · No. {@plan.seed}"</p>
      </hgroup>
    </header>
    <Scene/>
  </main>
}
