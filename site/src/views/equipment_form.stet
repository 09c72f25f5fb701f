// What has been added to this truck, and what has been taken off it.
import ../rules/equipment { Removable }
import ../state/editor { change_equipment }

pub view EquipmentForm() {
  <h3>"Parts that are on the truck"</h3>
  for part in Removable.all.filter(it => it.vehicle == editor.vehicle) {
    <label>
      <input
        type="checkbox"
        role="switch"
        checked={not editor.design.equipment.off.has(part)}
        on.change={change_equipment(it => it.set_on(part, checked))}
      />
      {part.label}
    </label>
  }
}
