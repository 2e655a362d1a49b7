// Fields for numbers. An entry that's out of range is turned down, and the field says why.
import ../rules/wording { Metres }

pub view NumberField(label: Str, unit: Str, number: Int, least: Int, most: Int, on.change: Int) {
  var was_refused = false

  fn enter(entry: Int) {
    @was_refused = not least <= entry <= most
    if not @was_refused { on.change(entry) }
  }

  <Frame
    label={label}
    unit={unit}
    problem={if @was_refused { "Enter {least} to {most}." } else { "" }}
  >
    <input
      type="number"
      aria-label={label}
      min={least}
      max={most}
      value={number}
      on.change={enter(value)}
    />
  </Frame>
}

// It's given centimetres and gives them back, but shows metres.
pub view LengthField(label: Str, length: Int, least: Int, most: Int, on.change: Int) {
  var was_refused = false

  fn enter(entry: Metres) {
    @was_refused = not least <= entry.units <= most
    if not @was_refused { on.change(entry.units) }
  }

  (low, high) = (Metres.units(least), Metres.units(most))

  <Frame label={label} unit="m" problem={if @was_refused { "Enter {low} to {high}." } else { "" }}>
    <input
      type="number"
      aria-label={label}
      step="0.01"
      min="{low}"
      max="{high}"
      value={Metres.units(length)}
      on.change={enter(value)}
    />
  </Frame>
}

view Frame(label: Str, unit: Str, problem: Str, children: view()) {
  <label>
    {label}
    <span class="input">
      children() if not unit.is_empty() { <span>{unit}</span> }
    </span>
    if not problem.is_empty() { <small class="danger" role="alert">{problem}</small> }
  </label>
}

pub view Switch(label: Str, is_on: Bool, on.change: Bool) {
  <label class="whole">
    <input type="checkbox" role="switch" checked={is_on} on.change={on.change(checked)}/>
    {label}
  </label>
}
