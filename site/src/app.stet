import icons { Icon }
import ./checklist { Checklist }
import ./section { CrossSection }
import ./toolbar { Toolbar }
import ./reference { Reference }
import ./notebook { Notebook }
import ./readout { Readout }

view Page() {
  <div class="dark instrument">
    <header class="masthead">
      <h1><Icon name={icons.waves}/>"Stream Gauging Notes Checker"</h1>
      <Toolbar/>
    </header>
    <main>
      <Readout/>
      <Notebook/>
      <div class="advice"><CrossSection/><Checklist/></div>
      <Reference/>
    </main>
  </div>
}
