// Fields for measurements. A number that's out of range is turned down, and the field says why.
import ../rules/room { Wall }
import ../rules/wording { Metres }
import ./ranges { Range }

pub view NumberField(label: Str, unit: Str, number: Int, range: Range, on.change: Int) {
  live check = range_check(range)

  <Frame
    label={label}
    unit={unit}
    problem={if @check.was_refused { "Enter {range.least} to {range.most}." } else { none }}
  >
    <input
      type="number"
      aria-label={label}
      min={range.least}
      max={range.most}
      value={number}
      on.change={if @check.accepts(value) { on.change(value) }}
    />
  </Frame>
}

// It's given centimetres and gives them back, but shows metres.
pub view LengthField(label: Str, length: Int, range: Range, on.change: Int) {
  live check = range_check(range)

  (low, high) = (Metres.units(range.least), Metres.units(range.most))

  <Frame
    label={label}
    unit="m"
    problem={if @check.was_refused { "Enter {low} to {high}." } else { none }}
  >
    <input
      type="number"
      aria-label={label}
      step="0.01"
      min="{low}"
      max="{high}"
      value={Metres.units(length)}
      on.change={if @check.accepts(value.units) { on.change(value.units) }}
    />
  </Frame>
}

// `maxlength` would count some characters twice.
pub view NameField(label: Str, name: Str, placeholder: Str, longest: Int, on.change: Text) {
  live check = range_check(Range { least: 0, most: longest })

  <Frame
    label={label}
    unit=""
    problem={if @check.was_refused { "Enter up to {longest} characters." } else { none }}
  >
    <input
      aria-label={label}
      placeholder={placeholder}
      value={name}
      on.change={if @check.accepts(value.trim().char_count()) { on.change(value.trim()) }}
    />
  </Frame>
}

helper range_check(range: Range) {
  pub var was_refused = false

  // The field goes back to its last good value, so the message needn't stay.
  action fade() {
    restart if running

    await sleep(6s)
    @was_refused = false
  }

  pub fn accepts(entry: Int) -> Bool {
    @was_refused = not range.least <= entry <= range.most
    if @was_refused { fade() }
    not @was_refused
  }
}

view Frame(label: Str, unit: Str, problem: Text?, children: view()) {
  <label>
    {label}
    <span class="input">
      children()
      if not unit.is_empty() { <span>{unit}</span> }
    </span>
    if problem is some(message) { <small class="problem" role="alert">{message}</small> }
  </label>
}

pub view Switch(label: Str, is_on: Bool, on.change: Bool, ...label) {
  <label ...>
    <input type="checkbox" role="switch" checked={is_on} on.change={on.change(checked)}/>
    {label}
  </label>
}

pub view WallField(label: Str, wall: Wall, on.change: Wall) {
  <label class="whole">
    {label}
    <select aria-label={label} value={wall} on.change={on.change(value)}>
      for choice in Wall.all { <option value={choice.name}>{choice.label}</option> }
    </select>
  </label>
}
