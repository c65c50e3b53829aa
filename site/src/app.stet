import icons { Icon }
import ./notebook { Notebook }

view Page() {
  <div class="dark instrument">
    <header class="masthead">
      <h1><Icon name={icons.waves}/>"Stream Gauging Notes Checker"</h1>
    </header>
    <main>
      <Notebook/>
    </main>
  </div>
}
