// What the timeline's marks mean.
import icons { Icon }
import ../rules/farm { Boat }
import ../state/trial

pub view Legend() {
  <ul aria-label="Legend">
    for boat in Boat.all {
      <li><span class="line {boat.name}"></span>{boat.label}</li>
    }
    <li><span class="transfer"><Icon name={icons.chevron_up}/></span>"Drop-off"</li>
    <li><span class="transfer"><Icon name={icons.chevron_down}/></span>"Pickup"</li>
    <li><span class="waiting"></span>"Waiting for a boat"</li>
    <li><span class="exposed"></span>"Stranded or out of reach"</li>
    <li><span class="exposed cut-off"></span>"No way off"</li>
    if trial.is_on {
      <li><span class="early"></span>"If the weather is early"</li>
    }
  </ul>
}
