import ../rules/design { Centiamps }

type Hundredths = Decimal(2)
type Amps = Hundredths where 0 <= it.units <= 9999, "Enter from 0 to 99.99 amps."

pub view AmpsField(label: Str, current: Centiamps, on.change: Centiamps) {
  live amps: Amps = Hundredths.units(current)

  <label>
    {label}<input inputmode="decimal" value={@amps} on.change={on.change(value.units)}/>
  </label>
}
