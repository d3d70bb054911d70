// The page's frame.
import site
import widgets/tooltips
import ./controls { Controls }
import ./pool { Food }
import ./supplies { Larder, Tray }
import ./water { Water }

const config = site.Config { base: "./" }

view Page() {
  <div class="page dark">
    <header class="masthead">
      <h1>"The Seven-Armed Guest"</h1>
    </header>
    <main>
      <div class="stage">
        <Water/>
        <Controls/>
      </div>
      <div class="bench">
        <Larder menu={Food.all}/>
        <Tray/>
      </div>
    </main>
    <tooltips.Tooltips/>
  </div>
}
