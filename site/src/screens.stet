// Which screen is showing, and the address that leads back to it.
import router
import ./address
import ./bridge { Bridge }
import ./design { Design }
import ./desk
import ./hand
import ./listing
import ./reasons
import ./scoreboard
import ./session

pub var screen = address.opening.screen

task list_opening_bridge { listing.add(session.bridge) }

pub fn play(bridge: Bridge) {
  hand.go_to(bridge)
  listing.add(bridge)
  @screen = :game
  router.replace(bridge.address())
}

pub fn play_draft() {
  if reasons.holds_back_play() { return }
  if desk.list_draft() { play(:drawn(desk.draft)) }
}

pub fn draw(design: Design) {
  desk.begin(design)
  show_office()
}

pub fn revise(design: Design) {
  desk.revise(design)
  show_office()
}

// If the office is open already, it isn't opened again.
pub fn resume_draft() {
  if @screen is :office { return }
  desk.resume()
  show_office()
}

fn show_office() {
  @screen = :office
  router.replace("?office")
}

// A bridge that's removed can't go on being played.
pub fn remove(bridge: Bridge) {
  if session.bridge.key() == bridge.key() {
    if @screen is :game {
      play(scoreboard.first_unfinished())
    } else {
      hand.go_to(scoreboard.first_unfinished())
    }
  }

  session.forget_moves(bridge.key())
  scoreboard.forget(bridge.key())
  listing.forget(bridge.key())
}
