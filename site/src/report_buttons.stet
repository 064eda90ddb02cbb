// The two buttons that send a report.
import icons { Icon }
import ../../share/verdicts { Sighting }

pub view ReportButtons(is_disabled: Bool = false, on.choose: Sighting) {
  <div class="sightings">
    <button type="button" class="space" disabled={is_disabled} on.click={await on.choose(:space)}>
      <Icon name={icons.circle_check}/>
      "Has space"
    </button>
    <button type="button" class="full" disabled={is_disabled} on.click={await on.choose(:full)}>
      <Icon name={icons.ban}/>
      "Lot is full"
    </button>
  </div>
}
