// Something to play, which is either one of the twelve or a player's own.
import ./design { Design }
import ./levels { levels }
import ./link
import ./works { Works }

pub type Bridge = level(index: Int) | drawn(Design)

// What its moves and its best score are saved under.
pub fn Bridge.key(self) -> Text {
  match self {
    :level(index) => levels[index].slug
    :drawn(design) => link.key_for(design)
  }
}

pub fn Bridge.start(self) -> Works {
  match self {
    :level(index) => levels[index].start()
    :drawn(design) => design.start()
  }
}

pub fn Bridge.design(self) -> Design {
  match self {
    :level(index) => levels[index].design()
    :drawn(design) => design
  }
}

pub fn Bridge.title(self) -> Text {
  match self {
    :level(index) => "{index + 1}. {levels[index].title}"
    :drawn(design) => design.title()
  }
}

pub fn Bridge.address(self) -> Href {
  match self {
    :level(index) => "?bridge={levels[index].slug}"
    :drawn(design) =>
      safe_href("?" + link.write(design)) else panic("a design's link isn't an address")
  }
}

pub fn Bridge.next(self) -> Bridge? {
  if self is :level(index) and index + 1 < levels.size { :level(index + 1) } else { none }
}
