// The office's desks as tiles, area by area, with filters above them.
import avatar { Avatar }
import icons { Icon }
import text_search
import ../../share/desk { Feature }
import ../../src/desks { ListedDesk }

pub view Floor(desks: List<ListedDesk>, tile: view(ListedDesk)) {
  var search = ""
  var wanted = List<Feature>()
  live shown = desks.filter(it => matches(it, @search, @wanted))

  fn toggle(feature: Feature) {
    if @wanted.has(feature) { @wanted.retain(it => it != feature) } else { @wanted.push(feature) }
  }

  <div class="floor">
    <div class="floor-filters">
      <input
        type="search"
        aria-label="Find a desk or a person"
        placeholder="Find a desk or a person"
        data-never-store=""
        value={edit @search}
      />
      for feature in Feature.all
          if @wanted.has(feature) or desks.any(it => it.details.features.has(feature)) {
        <button class="small" aria-pressed={@wanted.has(feature)} on.click={toggle(feature)}>
          <FeatureIcon feature={feature}/>
          {feature.label}
        </button>
      }
    </div>
    if @shown.is_empty() { <p class="empty">"No desk matches all of that."</p> }
    for area, in_area in @shown.group_by(it => copy it.details.area) {
      <div class="area">
        <h2>{area}</h2>
        <ul>
          for listed in in_area { <li>tile(listed)</li> }
        </ul>
      </div>
    }
  </div>
}

fn matches(listed: ListedDesk, search: Str, wanted: [Feature]) -> Bool {
  details = listed.details
  person = listed.owner?.name else listed.kept_for?.name else ""
  text: Text = "{details.name} {details.area} {details.note} {person}"
  wanted.all(feature => details.features.has(feature))
    and search.split(' ').list().all(word => text_search.contains(text, word))
}

// What goes inside a tile, which has the class "desk".
pub view DeskFace(listed: ListedDesk, my_id: Str = "", spare_id: Text? = none) {
  <span class="desk-top">
    <span class="desk-name">{listed.details.name}</span>
    <span class="desk-features">
      for feature in listed.details.features {
        <span role="img" aria-label={feature.label} title={feature.label}>
          <FeatureIcon feature={feature}/>
        </span>
      }
    </span>
  </span>
  <span
    class="desk-owner"
    class.muted={listed.owner is none and not listed.is_on_offer}
    class.on-offer={listed.is_on_offer}
  >
    if listed.owner is some(owner) {
      <Avatar name={owner.name} aria-hidden="true"/>
    } else {
      <span class="empty-chair"></span>
    }
    <span class="desk-owner-name">{whose(listed)}</span>
  </span>
  if not listed.details.note.is_blank() { <small class="desk-note">{listed.details.note}</small> }
  if listed.id == spare_id {
    <span class="desk-tag">"Spare"</span>
  } else if listed.owner?.id == my_id {
    <span class="desk-tag mine">"Yours"</span>
  }
}

fn whose(listed: ListedDesk) -> Text {
  if listed.kept_for is some(person) { return "Kept for {person.name}" }
  if listed.is_on_offer { return "On offer" }
  listed.owner?.name else "Empty"
}

// Says what's on a tile, for a button whose label is only the desk's name.
pub fn describe(listed: ListedDesk) -> Text {
  features = listed.details.features.map(feature => Text(feature.label))
  ([whose(listed)] + features + [Text(listed.details.note)])
    .filter(it => not it.is_blank())
    .join(", ")
}

pub view FeatureIcon(feature: Feature) {
  match feature {
    :window => <Icon name={icons.sun}/>
    :standing => <Icon name={icons.arrow_up_down}/>
    :quiet => <Icon name={icons.volume_off}/>
    :two_monitors => <Icon name={icons.monitor}/>
    :near_kitchen => <Icon name={icons.coffee}/>
    :step_free => <Icon name={icons.accessibility}/>
  }
}
