// The fields that the forms have in common.
import ../rules/cast { Holder }
import ../rules/deals { Count }
import ../rules/ious { Amount }
import ../words { dollars }

pub view HolderField(
  label: Str,
  holders: [Holder],
  chosen: Holder,
  on.choose: Holder,
  describe: view(Holder),
  id: Literal = "holder",
) {
  <div class="field">
    <label for={id}>{label}</label>
    <select
      id={id}
      value={chosen.seat()}
      on.change={
        if holders.first_where(it => it.seat() == value) is some(holder) { on.choose(holder) }
      }
    >
      for holder in holders key holder.seat() {
        <option value={holder.seat()}>describe(holder)</option>
      }
    </select>
  </div>
}

// `children` are presets for the counts that are most likely to be wanted.
pub view CountField(edit count: Count?, children: view()) {
  <div class="field">
    <label for="count">"Shares"</label>
    <div class="counts">
      <input id="count" type="number" min="1" max="100" value={edit @count}/>
      children()
    </div>
  </div>
}

// A button that fills in a field, and looks pressed while the field has its number.
pub view Preset<T: Copy + Equal + Owned>(label: Str, number: T, edit field: T?) {
  <button type="button" class="small" aria-pressed={@field == number} on.click={@field = number}>
    {label}
  </button>
}

// `most` is offered as a preset, if there's any amount that would do.
pub view AmountField(edit amount: Amount?, most: Amount?) {
  <div class="field">
    <label for="amount">"Dollars"</label>
    <div class="counts">
      <input id="amount" type="number" inputmode="numeric" min="1" value={edit @amount}/>
      if most is some(preset) {
        <Preset label="Most: {dollars(preset)}" number={preset} field={edit @amount}/>
      }
    </div>
  </div>
}
