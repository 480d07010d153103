import ./board { Board }
import ./session
import ./status { StatusBar }

view Page() {
  <div class="game">
    <header class="top">
      <h1>"Knock Out the Props"</h1>
    </header>
    <main>
      <hgroup>
        <h2>"{session.level_index + 1}. {session.level.title}"</h2>
        <p>{session.level.advice}</p>
      </hgroup>
      <Board key={session.level_index}/>
    </main>
    <StatusBar/>
  </div>
}
