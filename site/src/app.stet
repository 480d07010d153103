import icons { Icon }
import widgets/dialog
import widgets/shortcuts
import widgets/tooltips
import ./board { Board }
import ./checker { Checker }
import ./commands { keyboard, perform }
import ./design { Design }
import ./desk
import ./help { Help }
import ./ledger { Ledger }
import ./levels { levels }
import ./listing
import ./office { Office }
import ./picker { Picker }
import ./reasons { PressWatcher }
import ./screens
import ./session
import ./share { Share }
import ./sound
import ./status { GameBar }

table Sheet | label: Str {
  bridges   | "Bridges"
  ledger    | "Ledger"
  rules     | "Rules"
}

var open_sheet: Sheet? = none

// The one that fills the screen comes first.
fn designs_in_sight() -> List<Design> {
  var designs = List<Design>()
  if screens.screen is :game and session.bridge is :drawn(design) { designs.push(design) }
  if screens.screen is :office { designs.push(desk.draft) }
  if @open_sheet == :bridges { designs.extend(listing.designs) }
  designs
}

view Page() {
  var listener = shortcuts.Listener()

  <PressWatcher
    class="game"
    on.keydown={if @listener.press(event, keyboard) is some(command) { perform(command) }}
  >
    <header class="top">
      <h1>"Knock Out the Props"</h1>
      <SheetButton sheet={:bridges}><Icon name={icons.layout_grid}/></SheetButton>
      if screens.screen is :game {
        <SheetButton sheet={:ledger}><Icon name={icons.scale}/></SheetButton>
      }
      <SheetButton sheet={:rules}><Icon name={icons.book_open}/></SheetButton>
      <SoundButton/>
    </header>
    match screens.screen {
      :game => <GameScreen/>
      :office => <Office/>
      :bad_link(reason) => <BadLink reason={reason}/>
    }
    <tooltips.Tooltips/>
    <OpenSheet/>
    <dialog.ConfirmDialog/>
    <Checker designs={designs_in_sight()}/>
  </PressWatcher>
}

view GameScreen() {
  <main>
    <hgroup>
      <h2 dir="auto">{session.bridge.title()}</h2>
      if session.bridge is :level(index) { <p>{levels[index].advice}</p> }
    </hgroup>
    if session.bridge is :drawn(design) {
      <div class="design-tools">
        <button on.click={screens.revise(design)}><Icon name={icons.pencil}/>"Edit"</button>
        <Share design={design}/>
      </div>
    }
    <Board key={session.bridge.key()}/>
  </main>
  <GameBar/>
}

view BadLink(reason: Str) {
  <main class="bad-link">
    <h2>"This link can't be opened"</h2>
    <p role="alert">{reason}</p>
    <button class="primary" on.click={@open_sheet = :bridges}>"Choose a bridge"</button>
  </main>
}

view SheetButton(sheet: Sheet, children: view()) {
  <button class="ghost" aria-label={sheet.label} on.click={@open_sheet = sheet}>
    children()
    <span class="wide-only">{sheet.label}</span>
  </button>
}

view SoundButton() {
  live label = if sound.is_on.value { "Turn sound off" } else { "Turn sound on" }

  <button class="ghost" aria-label={@label} data-tip={@label} on.click={sound.toggle()}>
    <Icon name={if sound.is_on.value { icons.volume_2 } else { icons.volume_x }}/>
  </button>
}

fn close_sheet() { @open_sheet = none }

view OpenSheet() {
  sheet = @open_sheet else return

  match sheet {
    :bridges => <Picker
      on.choose={
        screens.play(value)
        close_sheet()
      }
      on.draw={
        screens.draw(value)
        close_sheet()
      }
      on.resume={
        screens.resume_draft()
        close_sheet()
      }
      on.close={close_sheet()}
    />
    :rules => <Help on.close={close_sheet()}/>
    :ledger => <Ledger works={session.works} on.close={close_sheet()}/>
  }
}
