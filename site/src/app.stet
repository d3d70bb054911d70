// The page's frame.
import site
import widgets/shortcuts
import widgets/toasts
import widgets/tooltips
import ./calendar
import ./controls { Controls, Rewind }
import ./dial { HealingClock }
import ./invitation { Invitation }
import ./keys
import ./masthead { Masthead }
import ./supplies { Larder, Tray }
import ./water { Water }

const config = site.Config { base: "./" }

view Page() {
  var listener = shortcuts.Listener()
  live commands = keys.commands(calendar.menu)

  <div
    class="page dark"
    on.keydown={if @listener.press(event, @commands) is some(id) { keys.run(id) }}
  >
    <Masthead/>
    <main>
      <Invitation/>
      <div class="stage">
        <Water/>
        <Controls/>
      </div>
      <div class="bench">
        <Rewind/>
        <Larder menu={calendar.menu}/>
        <Tray/>
        <HealingClock/>
      </div>
    </main>
    <toasts.ToastList/>
    <tooltips.Tooltips/>
  </div>
}
