// The parts of the form that say how much room there is, and how the symbols look.
import ./desk
import ./edits { Field }
import ./inks { Ink }
import ./lengths
import ./symbols { Symbol }
import ./text_field { TextField, text_in }

pub view SpaceForm() {
  <section class="stack">
    <h2>"The space"</h2>
    <LengthField label="Width" field={:width} least={20} most={300} step={1.0}/>
    <LengthField label="Depth" field={:depth} least={20} most={300} step={1.0}/>
    <LengthField label="Smallest symbol" field={:smallest} least={1} most={12} step={0.5}/>
    <small class="muted">"Type mm, cm, in, pt, or picas such as 20p6."</small>
    if desk.draft.kind == :rows {
      <Switch
        label="Allow half symbols"
        is_on={desk.draft.allows_halves}
        on.flip={desk.apply(:allow_halves(value))}
      />
    } else {
      <Switch
        label="At least one square each"
        is_on={desk.draft.gives_one_each}
        on.flip={desk.apply(:give_one_each(value))}
      />
    }
  </section>
}

view Switch(label: Str, is_on: Bool, on.flip: Bool) {
  <label>
    <input type="checkbox" role="switch" checked={is_on} on.change={on.flip(checked)}/>
    {label}
  </label>
}

// The slider covers the usual sizes, and any other can be typed.
view LengthField(label: Str, field: Field, least: Int, most: Int, step: F64) {
  live length = lengths.parse(text_in(field))

  <div class="length">
    <span aria-hidden="true">{label}</span>
    <input
      type="range"
      aria-label="{label} in millimetres"
      min={least}
      max={most}
      step={step}
      value={F64(@length else 0) / F64(lengths.mm)}
      on.input={desk.apply(:typed(field, "{value.to_fixed(1).without_trailing_zeros()} mm"))}
    />
    <TextField field={field} class="number" aria-label={label} aria-invalid={@length is none}/>
    if @length is none {
      <small class="advice" role="alert">"Give a length from 1 mm to 1000 mm."</small>
    }
  </div>
}

pub view LookForm() {
  <section class="stack">
    <h2>"The look"</h2>
    if desk.draft.kind == :rows {
      <div class="swatches" role="group" aria-label="Symbol">
        for symbol in Symbol.all {
          <button
            class="plain"
            aria-label={symbol.label}
            aria-pressed={symbol == desk.draft.symbol}
            on.click={desk.apply(:symbol(symbol))}
          >
            <svg viewBox="0 0 {symbol.width} 100" aria-hidden="true">
              <path d={symbols.outline(symbol, :all)}/>
            </svg>
          </button>
        }
      </div>
    }
    <div class="swatches inks" role="group" aria-label="Ink">
      for ink in Ink.all {
        <button
          class="plain"
          aria-label={ink.label}
          aria-pressed={ink == desk.draft.ink}
          style.background-color={ink.color}
          on.click={desk.apply(:ink(ink))}
        ></button>
      }
    </div>
  </section>
}
