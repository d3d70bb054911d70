// The page's frame.
import site
import widgets/shortcuts
import widgets/tooltips
import ./controls { Controls, Rewind }
import ./dial { HealingClock }
import ./keys
import ./pool { Food }
import ./supplies { Larder, Tray }
import ./water { Water }

const config = site.Config { base: "./" }

view Page() {
  var listener = shortcuts.Listener()
  live commands = keys.commands(Food.all)

  <div
    class="page dark"
    on.keydown={if @listener.press(event, @commands) is some(id) { keys.run(id) }}
  >
    <header class="masthead">
      <h1>"The Seven-Armed Guest"</h1>
    </header>
    <main>
      <div class="stage">
        <Water/>
        <Controls/>
      </div>
      <div class="bench">
        <Rewind/>
        <Larder menu={Food.all}/>
        <Tray/>
        <HealingClock/>
      </div>
    </main>
    <tooltips.Tooltips/>
  </div>
}
