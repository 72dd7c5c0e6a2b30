// The choice of what the beams' colors mean, and the key to them.
import widgets/tabs
import ../picture/girder { Look }
import ../rules/survey { Band }
import ../viewing { Lens }

pub view Lenses() {
  <div class="lenses">
    <tabs.Tabs
      id="lens"
      aria-label="Color the beams by"
      items={Lens.all}
      selected={viewing.lens}
      on.select={viewing.set_lens(value)}
    >
      view label(lens) { {lens.label} }
    </tabs.Tabs>
    <ul aria-label="Key">
      match viewing.lens {
        :paintwork => for look in Look.all {
          if look != :gap { <li class="swatch look-{look.name}">{look.label}</li> }
        }
        :load => for band in Band.all { <li class="swatch band-{band.name}">{band.label}</li> }
        :forces => {
          <li class="swatch pulled">"Pulled"</li>
          <li class="swatch squeezed">"Squeezed"</li>
          <li>"Brighter is nearer the limit"</li>
        }
      }
    </ul>
  </div>
}
