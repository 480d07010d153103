// What the page opens on, going by the address that it was loaded at.
import router
import ./bridge { Bridge }
import ./levels { levels }
import ./link { Reading }
import ./listing
import ./scoreboard

pub type Screen = game | office | bad_link(reason: Text)

// There's a bridge behind every screen, though only the game shows it.
pub data Opening { screen: Screen, bridge: Bridge }

pub var opening = read_address()

fn read_address() -> Opening {
  screen: Screen = match linked() {
    some(:design(design)) => return Opening {
      screen: :game,
      bridge: :drawn(listing.with_listed_name(design)),
    }
    some(:refused(reason)) => :bad_link(reason)
    none if router.query("office") is not none => :office
    none => :game
  }

  Opening { screen, bridge: named_level() else scoreboard.first_unfinished() }
}

// What the address says of a design. It's none unless the address is meant as a design's link.
fn linked() -> Reading? {
  has_design_fields = router.query("frames") is not none or router.query("stones") is not none
  if router.query("plan") is none
      and (router.query("bridge") is not none or not has_design_fields) {
    return none
  }

  link.read(try router.url.cut('#').0.cut('?').1)
}

fn named_level() -> Bridge? {
  slug = router.query("bridge")
  :level(try levels.find_where(level => level.slug == slug))
}
