import widgets/shortcuts
import widgets/tooltips
import ./board { Board }
import ./commands { keyboard, perform }
import ./hand
import ./picker { Picker }
import ./session
import ./status { StatusBar }

view Page() {
  var is_choosing = false
  var listener = shortcuts.Listener()

  <div
    class="game"
    on.keydown={if @listener.press(event, keyboard) is some(command) { perform(command) }}
  >
    <header class="top">
      <h1>"Knock Out the Props"</h1>
      <button class="ghost" on.click={@is_choosing = true}>"Bridges"</button>
    </header>
    <main>
      <hgroup>
        <h2>"{session.level_index + 1}. {session.level.title}"</h2>
        <p>{session.level.advice}</p>
      </hgroup>
      <Board key={session.level_index}/>
    </main>
    <StatusBar/>
    <tooltips.Tooltips/>
    if @is_choosing {
      <Picker
        on.choose={
          hand.go_to_level(value)
          @is_choosing = false
        }
        on.close={@is_choosing = false}
      />
    }
  </div>
}
