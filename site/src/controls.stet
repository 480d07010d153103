// The fields and buttons that change the draft. None is disabled at a limit, so that trying it
// gives the reason.
import browser
import icons { Icon }
import ./desk
import ./drafting { Bay, Tier }
import ./edits { Edit, TierEdit }
import ./plan { Shape }

pub view Controls() {
  <label>
    "Name"
    <input
      dir="auto"
      autocomplete="off"
      value={desk.draft.name}
      on.input={desk.apply(:rename(value))}
    />
  </label>
  <Pieces/>
  for index, tier in desk.draft.tiers key index {
    <TierFields index={index} tier={tier} on.change_tier={desk.apply(:change_tier(index, value))}/>
  }
  <div><AddButton label="Add a tier" on.press={desk.apply(:add_tier)}>"Add a tier"</AddButton></div>
}

// The label does the listening, since a handler on the field would put its text back at each key.
// The field's own has only to name `value`. Stet then puts a refused number back, and gives its
// notice for text that isn't an Int.
view NumberField(caption: Str, label: Str, number: Int, edit_for: fn(Int) -> Edit) {
  <label
    on.input={desk.foresee(typed_number(event).map(it => edit_for(it)))}
    on.change={if typed_number(event) is some(typed) { desk.enter_number(edit_for(typed)) }}
  >
    {caption}
    <input
      type="number"
      inputmode="numeric"
      aria-label={label}
      value={number}
      on.change={_ = value}
    />
  </label>
}

// It's none unless the field's text is written as a whole number.
fn typed_number(event: TextEvent) -> Int? {
  text = try browser.event_of(event.handle)?.target?.as<HTMLInputElement>()?.value
  if text.to_int() is some(number) { return number }
  digits = text.strip_prefix("-") else text
  if digits == "" or not digits.bytes.all(byte => byte.is_digit()) { return none }

  // It's too long for an Int, so it's beyond every limit. The largest Int is too, and so an edit
  // refuses that for the same reason.
  Int.max_value()
}

view Pieces() {
  <fieldset tabindex="-1">
    <legend>"In the yard"</legend>
    <div class="line">
      <label>
        "Frames"
        <select value={Int(desk.draft.frames)} on.change={desk.apply(:set_frames(value))}>
          for count in 1..=2 { <option value="{count}">"{count}"</option> }
        </select>
      </label>
      for index, weight in desk.draft.stones key index {
        <div class="removable">
          <NumberField
            caption="Stone {index + 1}"
            label="Stone {index + 1}"
            number={Int(weight)}
            edit_for={typed => :set_stone(index, typed)}
          />
          <RemoveButton
            label="Remove stone {index + 1}"
            on.press={desk.apply(:remove_stone(index))}
          />
        </div>
      }
    </div>
    <div class="line">
      <AddButton label="Add a stone" on.press={desk.apply(:add_stone)}>"Add a stone"</AddButton>
    </div>
  </fieldset>
}

// Each line has a pier, and then the bay to its right.
view TierFields(index: Size, tier: Tier, on.change_tier: TierEdit) {
  live letters = desk.finished.plan.parts
    .filter(part => part.tier == index and part.is_pier())
    .map(part => part.name)

  <fieldset tabindex="-1">
    <legend>
      "Tier {index + 1}" if index == 0 { ", on the ground" }
    </legend>
    if index > 0 {
      <div class="line">
        <NumberField
          caption="First column"
          label="First column of tier {index + 1}"
          number={Int(tier.first_column)}
          edit_for={typed => :change_tier(index, :set_first_column(typed))}
        />
        <small>"Pier A stands at column 0."</small>
      </div>
    }
    for i, weight in tier.piers key i {
      letter = @letters.get(i) else continue
      <div class="line">
        <NumberField
          caption="Pier {letter}"
          label="Weight of pier {letter}"
          number={Int(weight)}
          edit_for={typed => :change_tier(index, :set_pier(i, typed))}
        />
        if tier.bays.get(i) is some(bay) and @letters.get(i + 1) is some(next) {
          <BayFields
            index={i}
            bay={bay}
            name="{letter}{next}"
            on.change_tier={on.change_tier(value)}
          />
        }
      </div>
    }
    <div class="line">
      <AddButton label="Add a bay to tier {index + 1}" on.press={on.change_tier(:add_bay)}>
        "Add a bay"
      </AddButton>
      <button class="ghost small" on.click={desk.apply(:remove_tier(index))}>
        "Remove tier {index + 1}"
      </button>
    </div>
  </fieldset>
}

view BayFields(index: Size, bay: Bay, name: Str, on.change_tier: TierEdit) {
  <label class="shape">
    "Arch {name}"
    <select
      aria-label="Shape of arch {name}"
      value={bay.shape}
      on.change={on.change_tier(:set_shape(index, value))}
    >
      for shape in Shape.all { <option value={shape.name}>{shape.name}</option> }
    </select>
  </label>
  <label>
    "Span"
    <select
      aria-label="Span of arch {name}"
      value={Int(bay.span)}
      on.change={on.change_tier(:set_span(index, value))}
    >
      for span in 1..=3 { <option value="{span}">"{span}"</option> }
    </select>
  </label>
  <RemoveButton label="Remove arch {name}" on.press={on.change_tier(:remove_bay(index))}/>
}

view AddButton(label: Str, on.press, children: view()) {
  <button class="small" aria-label={label} on.click={on.press()}>
    <Icon name={icons.plus}/>children()
  </button>
}

view RemoveButton(label: Str, on.press) {
  <button class="ghost icon" aria-label={label} data-tip={label} on.click={on.press()}>
    <Icon name={icons.x}/>
  </button>
}
