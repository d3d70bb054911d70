// The page's frame.
import site
import widgets/shortcuts
import widgets/toasts
import widgets/tooltips
import ./basin { Basin }
import ./calendar
import ./controls { Controls, Rewind }
import ./dial { HealingClock }
import ./invitation { Invitation }
import ./keys
import ./masthead { Masthead }
import ./stage
import ./supplies { Larder, Tray }

const config = site.Config { base: "./" }

// No body ever changes by itself. Each change follows a click or a shortcut, in the same handler
// or in an action that it started. This can't tell a hover from a click, and no claim can name
// `sleep`, so stage.tests looks for those.
claim before stage.change(_) {
  stage.heed called or shortcuts.Listener.press<keys.Shortcut> returned some(_)
}

// The second half of a double click never leaves a celebration, however slow it is.
claim before calendar.go_on() {
  any stage.heed(press) returned _ { press.click_count <= 1 }
}

view Page() {
  var listener = shortcuts.Listener()
  live commands = keys.commands(calendar.menu)

  <div
    class="page dark"
    on.keydown={if @listener.press(event, @commands) is some(id) { keys.run(id) }}
  >
    <Masthead/>
    <main>
      <Invitation/>
      <div class="stage">
        <Basin/>
        <Controls/>
      </div>
      <div class="bench">
        <Rewind/>
        <Larder menu={calendar.menu}/>
        <Tray/>
        <HealingClock/>
      </div>
    </main>
    <toasts.ToastList/>
    <tooltips.Tooltips/>
  </div>
}
