// The form, with a tab for each section, and the list of its mistakes.
import icons { Icon }
import widgets/tabs
import ./field { Field, Section }
import ./inputs
import ./plumbing_panel { PlumbingPanel }
import ./pool
import ./pool_panel { PoolPanel }
import ./prices_panel { PricesPanel }
import ./pump_panel { PumpPanel }

const most_mistakes_shown = 5

var open_section = Section.pump

pub view Sheet() {
  <section class="sheet" aria-label="Your figures">
    <tabs.Tabs
      id="sections"
      aria-label="Your figures"
      items={Section.all}
      selected={@open_section}
      on.select={@open_section = value}
    >
      view label(section) {
        {section.label}
        if pool.mistakes.any(mistake => mistake.field.section == section) {
          <span class="flag" role="img" aria-label="needs a look"></span>
        }
      }
    </tabs.Tabs>
    <tabs.Panel id="sections">
      match @open_section {
        :pump => <PumpPanel/>
        :plumbing => <PlumbingPanel/>
        :pool => <PoolPanel/>
        :prices => <PricesPanel/>
      }
    </tabs.Panel>
    <div class="nudge" role="status">
      if pool.mistakes.first_where(mistake => mistake.field.section == @open_section)
          is some(mistake) {
        <p>{mistake.message}</p>
      }
    </div>
  </section>
}

pub view Mistakes() {
  hidden = pool.mistakes.size - most_mistakes_shown

  <section class="notice" aria-label="Figures to check">
    <h2><Icon name={icons.pencil_ruler}/>"Some figures are missing, or can't be right"</h2>
    <p>"The answer appears as soon as these are in order."</p>
    <ul id="mistakes">
      for at, mistake in pool.mistakes if at < most_mistakes_shown key at {
        <li><button class="link" on.click={go_to(mistake.field)}>{mistake.message}</button></li>
      }
      if hidden > 0 { <li>"And {hidden} more."</li> }
    </ul>
  </section>
}

fn go_to(field: Field) {
  @open_section = field.section
  Window.focus(inputs.id_of(field))
}
