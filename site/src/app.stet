import ./board { Board }
import ./hand
import ./picker { Picker }
import ./session
import ./status { StatusBar }

view Page() {
  var is_choosing = false

  <div class="game">
    <header class="top">
      <h1>"Knock Out the Props"</h1>
      <button class="ghost" on.click={@is_choosing = true}>"Bridges"</button>
    </header>
    <main>
      <hgroup>
        <h2>"{session.level_index + 1}. {session.level.title}"</h2>
        <p>{session.level.advice}</p>
      </hgroup>
      <Board key={session.level_index}/>
    </main>
    <StatusBar/>
    if @is_choosing {
      <Picker
        on.choose={
          hand.go_to_level(value)
          @is_choosing = false
        }
        on.close={@is_choosing = false}
      />
    }
  </div>
}
