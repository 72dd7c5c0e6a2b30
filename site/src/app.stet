import ./panels/masthead { Masthead }
import ./picture/scene { Scene }

view Page() {
  <main class="dark page">
    <Masthead/>
    <Scene/>
  </main>
}
