// A second copy of the game, written from the rules in README.md. It reads a level's description,
// and must call none of the game's code, or one slip would change both.
import ./drafting { Tier }
import ./plan { Weight }

pub type Ground = earth | pier(Int) | arch(Int)

pub data Pier { name: Text, tier: Int, column: Int, weight: Int, ground: Ground }

// `left` and `right` are piers, and `floor` is the bay below.
pub data Bay { name: Text, tier: Int, left: Int, right: Int, span: Int, quarters: Int, floor: Int? }

pub data Model { piers: List<Pier>, bays: List<Bay>, frames: Int, stones: List<Int> }

pub type Progress = empty | on_frame(to_go: Int) | free

// For each stone, `stones` has its pier, or none if it's in the yard.
pub data Position { bays: List<Progress>, stones: List<Int?> }

// None stands for the yard.
pub type Turn = wait | frame(from: Int?, to: Int?) | stone(index: Int, to: Int?)

pub fn Model.new(tiers: [Tier], frames: Int, stones: [Weight]) -> Model {
  var model = Model { piers: [], bays: [], frames, stones: stones.map(weight => Int(weight)) }
  for tier, row in tiers {
    for i, weight in row.piers {
      column = Int(row.first_column) + row.bays[..i].sum(bay => Int(bay.span))
      right = model.piers.size
      name = "ABCDEFGHIJKLMNOPQRSTUVWXYZ"[right..right + 1]
      model.piers.push(Pier { name, tier, column, weight, ground: model.ground_at(tier, column) })
      if i == 0 { continue }
      span = Int(row.bays[i - 1].span)
      model.bays.push(Bay {
        name: model.piers[right - 1].name + name,
        tier,
        left: right - 1,
        right,
        span,
        quarters: match row.bays[i - 1].shape {
          :pointed => 1
          :round => 2
          :flat => 3
        },
        floor: model.bay_below(tier, column - span, column),
      })
    }
  }

  model
}

fn Model.ground_at(self, tier: Int, column: Int) -> Ground {
  if tier == 0 { return :earth }
  if @piers.find_where(pier => pier.tier == tier - 1 and pier.column == column) is some(below) {
    return :pier(below)
  }

  :arch(@bay_below(tier, column, column) else panic("a pier stands on nothing"))
}

fn Model.bay_below(self, tier: Int, from: Int, to: Int) -> Int? {
  @bays.find_where(bay => {
    bay.tier == tier - 1 and @piers[bay.left].column <= from and to <= @piers[bay.right].column
  })
}

pub fn Model.start(self) -> Position {
  Position { bays: @bays.map(_ => Progress.empty), stones: List<Int?>.filled(@stones.size, none) }
}

pub fn Model.built_piers(self, position: Position) -> List<Bool> {
  var is_built = @piers.map(pier => pier.tier == 0)
  for i, bay in @bays {
    if position.bays[i] is :empty { continue }
    is_built[bay.left] = true
    is_built[bay.right] = true
  }

  is_built
}

pub fn Model.turns(self, position: Position) -> List<Turn> {
  if position.is_complete() { return [] }
  var turns = List<Turn>(), sources = List<Int?>()
  if position.bays.any(bay => bay is :on_frame(to_go) and to_go > 0) { turns.push(:wait) }
  if position.bays.count(bay => bay is :on_frame(_)) < @frames { sources.push(none) }
  for i, progress in position.bays {
    if progress is :on_frame(0) { sources.push(i) }
  }

  for from in sources {
    if from is not none { turns.push(:frame(from, none)) }
    for to, bay in @bays {
      if position.bays[to] is not :empty { continue }
      if bay.floor is some(floor) and position.bays[floor] is not :free and from != floor {
        continue
      }

      turns.push(:frame(from, to))
    }
  }

  is_built = @built_piers(position)
  for index, from in position.stones {
    if from is not none { turns.push(:stone(index, none)) }
    for to in 0..@piers.size {
      if is_built[to] and from != to { turns.push(:stone(index, to)) }
    }
  }

  turns
}

pub fn Model.after(self, take position: Position, turn: Turn) -> Position {
  for edit progress in position.bays {
    if progress is :on_frame(to_go) { progress = :on_frame(max(to_go - 1, 0)) }
  }

  match turn {
    :wait => {}
    :stone(index, to) => position.stones[index] = to
    :frame(from, to) => {
      if from is some(bay) { position.bays[bay] = :free }
      if to is some(bay) { position.bays[bay] = :on_frame(@bays[bay].span - 1) }
    }
  }

  position
}

pub data Strain { load: Int = 0, push: Int = 0 }

// Works down from the top, through each tier's arches and then its piers.
pub fn Model.strains(self, position: Position) -> List<Strain> {
  var piers = @piers.map(_ => Strain {}), arches = @bays.map(_ => Strain {})
  for index, place in position.stones {
    if place is some(pier) { piers[pier].load += @stones[index] }
  }

  is_built = @built_piers(position)
  for tier in reverse 0..=@piers[@piers.size - 1].tier {
    for i, bay in @bays {
      if bay.tier != tier or position.bays[i] is :empty { continue }
      (load, push) = (arches[i].load + 12 * bay.span, arches[i].push)
      if position.bays[i] is :free {
        outward = (load * bay.quarters + 3) / 4
        piers[bay.left].load += load / 2
        piers[bay.right].load += (load + 1) / 2
        piers[bay.left].push -= outward
        piers[bay.right].push += outward
        piers[if push < 0 { bay.left } else { bay.right }].push += push
      } else if bay.floor is some(floor) {
        arches[floor].load += load
      }
    }

    for i, pier in @piers {
      if pier.tier != tier or not is_built[i] { continue }
      piers[i].load += pier.weight
      strain = copy piers[i]
      match pier.ground {
        :earth => {}
        :pier(below) => piers[below].add(strain)
        :arch(below) => arches[below].add(strain)
      }
    }
  }

  piers
}

fn Strain.add(edit self, other: Strain) {
  @load += other.load
  @push += other.push
}

// Returns the pier that gives way first, if one does.
pub fn Model.culprit(self, position: Position) -> Int? {
  beyond = @strains(position).map(strain => strain.push.abs() - strain.load / 2)
  worst = try beyond.max()
  if worst > 0 { beyond.find(worst) } else { none }
}

pub fn Position.is_complete(self) -> Bool { @bays.all(bay => bay is :free) }
